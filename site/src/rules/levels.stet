// The meadows, in the order that they're played. After the first there are never enough bottles to
// try every sinkhole, so the rest has to be deduced.

pub table Level | title: Str | sinkholes: Size | springs: Size | channels: Size | bottles: Size
    | dams: Size | borings: Size | has_junctions: Bool {
  cowslip | "Cowslip Meadow"    | 3 | 3 | 3 | 3 | 1 | 3 | false
  hay     | "The Long Hayfield" | 4 | 3 | 5 | 3 | 1 | 4 | false
  bracken | "Bracken Side"      | 5 | 4 | 6 | 3 | 1 | 4 | true
  frost   | "Frost Hollow"      | 5 | 4 | 7 | 4 | 1 | 3 | true
  owl     | "Owl Moor"          | 6 | 5 | 8 | 4 | 2 | 4 | true
}

// The kit leaves at most one sinkhole untried, so any water that's unaccounted for is from that
// one.
claim every level: Level { level.sinkholes - level.bottles - level.dams <= 1 }

// After the last meadow, the year begins again.
pub fn Level.next(self) -> Level { Level.all[(Int(self) + 1) % Level.all.size] }

expect Level.cowslip.next() == :hay and Level.owl.next() == :cowslip
