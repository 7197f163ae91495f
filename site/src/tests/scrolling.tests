// Tests that the page goes back to its top for the replay, and for each new meadow.
import test_tabs { BrowserTab, css, open_tab, wait }
import ./helpers/caves { bracken }
import ./helpers/looking { heading, is_in_sight }
import ./helpers/playing { end_round, label, open_meadow }

with test_tabs

fn scroll_down(tab: BrowserTab) {
  tab.scroll_by(css("hgroup"), 0.0, 5000.0)
  expect tab.bounding_box(css("canvas")).y < 0.0
}

test "a phone goes back to the top for the replay and the score, and for the next meadow" {
  set_time_limit(10m)
  tab = open_meadow(bracken)
  tab.resize(390, 800)
  for name in ["A", "B", "C"] { tab.press_in(label(name), "enter") }
  wait(10s)
  expect tab.count(css(".poured")) == 3

  // The page stays where it is if the player thinks better of it.
  scroll_down(tab)
  for name in ["Turn the ground transparent", "Cancel"] { tab.tap(name) }
  expect not is_in_sight(tab, css("canvas"), 390, 800)

  end_round(tab, by: :finger)
  for part in ["canvas", ".score"] { expect is_in_sight(tab, css(part), 390, 800) }

  wait(2500ms)
  scroll_down(tab)
  tab.tap("On to Frost Hollow")
  expect heading(tab) == "Frost Hollow · 0 points" and is_in_sight(tab, css("canvas"), 390, 800)
}

// The focus goes back to "Meadows", which is off the screen there.
test "a phone on its side goes back to the top too, even for the same meadow" {
  set_time_limit(5m)
  tab = open_tab("/?seed=7")
  tab.resize(800, 390)
  scroll_down(tab)
  title = each("Cowslip Meadow", "Owl Moor")
  tab.tap("Meadows")
  each(tab.tap(title), tab.press_in(title, "enter"))
  expect heading(tab) == "{title} · 0 points" and is_in_sight(tab, css("canvas"), 800, 390)
}
