// The state of the game, and everything that the player can do to it.
import router
import ./rules/geology
import ./rules/levels { Level }
import ./rules/round as rounds { Kit, Round }
import ./rules/tracing { Dye }

// An address such as /?seed=7&meadow=owl opens the same cave every time.
var seed = router.query("seed")?.to_int() else Random.below(1_000_000)
pub var level = Level.from_name(router.query("meadow") else "") else Level.cowslip
pub var round = begin(@level, @seed)

fn begin(meadow: Level, cave_seed: Int) -> Round {
  kit = Kit { bottles: Dye.all[..meadow.bottles], dams: meadow.dams, borings: meadow.borings }
  Round(geology.invent(meadow, cave_seed), kit)
}
