// Says where a channel's dye will be after some steps of the water. None of this runs. The trial of
// a cave and a live round are each proved to agree with it, and so with each other.
import ./channel { Seep, whole_share }

// What each cell holds once the dye has moved along these seeps.
pub spec fn seeped(held: [Int], seeps: [Seep]) -> [Int] {
  claim result.size == held.size

  seep = seeps.last() else return held
  so_far = seeped(held, seeps[..seeps.size - 1])
  if seep.from >= held.size or seep.to >= held.size { return so_far }
  rounding = if seep.to > seep.from { whole_share - 1 } else { 0 }
  moved = min((held[seep.from] * seep.share + rounding) / whole_share, so_far[seep.from])
  taken = so_far.with_item_at(seep.from, so_far[seep.from] - moved)
  taken.with_item_at(seep.to, taken[seep.to] + moved)
}

// What leaves by the spring in the next step.
pub spec fn outflow(held: [Int], seeps: [Seep]) -> Int { seeped(held, seeps).last() else 0 }

// What each cell holds after the next step.
pub spec fn remainder(held: [Int], seeps: [Seep]) -> [Int] {
  if held.is_empty() { held } else { seeped(held, seeps).with_item_at(held.size - 1, 0) }
}

// Whether one of the next few steps lets out at least this many units.
pub spec fn reaches(held: [Int], seeps: [Seep], units: Int, steps: Int) -> Bool {
  decreases steps

  if steps <= 0 or held.sum() == 0 { return false }
  outflow(held, seeps) >= units or reaches(remainder(held, seeps), seeps, units, steps - 1)
}

pub proof fn more_time_does_no_harm(held: [Int], seeps: [Seep], units: Int, steps: Int) {
  claim if reaches(held, seeps, units, steps) { reaches(held, seeps, units, steps + 1) }
  decreases steps

  if steps > 0 {
    more_time_does_no_harm(remainder(held, seeps), seeps, units, steps - 1)
  }
}
