import ./geology
import ./levels { Level }
import ./plume { ticks_per_second }

test "the figure for what's underground follows the dye down, until the last unit is out" (
  level: Level,
  seed: Int,
  is_dammed: Bool,
) {
  set_time_limit(5m)
  cave = geology.invent(level, seed)
  for sinkhole in 0..level.sinkholes {
    var poured = Trace(cave, :green, sinkhole), shown = 100
    while poured.underground() > 0 {
      expect poured.age < 300 * ticks_per_second
      for _ in 0..10 {
        poured.tick(cave, if is_dammed { [sinkhole] } else { [] })
      }

      figure = Account(poured, cave).underground
      expect 0 <= figure <= shown
      expect (figure * bottle / 100 - poured.underground()).abs() < 15_000
      shown = figure
    }

    expect shown == 0
  }
}
