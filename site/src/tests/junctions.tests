// Tests that the picture shows joined channels as one.
import test_tabs { BrowserTab, TestColor, css, wait }
import ../rules/channel { Cell }
import ../rules/geology
import ./helpers/caves { bracken, bracken_cave }
import ./helpers/looking { color_at, has_ring, is_green_dye, is_pink_dye, look }
import ./helpers/playing { bore, end_round, label, open_meadow, use_on }
import ./helpers/pointing { middle }

with test_tabs

// The colors down the middle of some cells, at four places in each.
fn colors_along(tab: BrowserTab, cells: [Cell]) -> List<TestColor> {
  var colors = List<TestColor>()
  for k in 1..cells.size {
    (from, to) = (middle(cells[k - 1].spot), middle(cells[k].spot))
    for step in 0..4 {
      colors.push(color_at(tab, from + (to - from) * (F32(step) / 4)))
    }
  }

  colors
}

// In this cave, B's channel joins E's at (27, 20), and C's passes under E's at (33, 17).
test "no wall parts a junction's arms, as one does at a crossing" {
  set_time_limit(10m)
  (tab, cave) = (open_meadow(bracken), bracken_cave())
  end_round(tab, by: :mouse)
  wait(1500ms)
  look(tab)
  for k in [2, 5] {
    near = cave.channels[k].cells.filter(cell => cell.spot.is_within(2, cave.junctions[0].spot))
    expect colors_along(tab, near).all(color => color.b > color.r + 10)
  }

  crossing = cave.channels[3].cells.filter(cell => 14 <= cell.spot.y <= 19)
  expect not colors_along(tab, crossing).all(color => color.b > color.r + 10)
}

test "a hole over a shared stretch shows both its dyes, side by side" {
  set_time_limit(10m)
  (tab, cave) = (open_meadow(bracken), bracken_cave())
  shared = cave.junctions[0].shared_by(cave.channels[2])
  bore(tab, shared[3].spot)

  // E's pool lets its dye out slowly, and B's overtakes it.
  for (key, name, time) in [("1", "E", 7s), ("2", "B", 2200ms)] {
    use_on(tab, key, label(name))
    wait(time)
  }

  look(tab)
  colors = colors_along(tab, shared[1..6])
  expect colors.any(is_green_dye) and colors.any(is_pink_dye)
}

test "each junction is ringed and named in the replay, and not before" {
  set_time_limit(10m)
  (tab, cave) = (open_meadow("/?seed=3&meadow=owl"), geology.invent(:owl, 3))
  look(tab)
  expect tab.count(css(".junction")) == 0 and not cave.junctions.any(it => has_ring(tab, it.spot))

  end_round(tab, by: :mouse)
  wait(1500ms)
  look(tab)
  expect tab.texts(css(".junction")).sorted() == ["Otter's junction", "Trout's junction"]
  expect cave.junctions.all(it => has_ring(tab, it.spot))
  expect tab.texts(css(".score")) == ["0 of 1900"]
}
