// Tests that the rest of a double click that closes a dialog does nothing.
import test_tabs { css }
import ./playing { click_at, middle, open_meadow }
import ./rules/geology

with test_tabs

const bracken = "/?seed=7&meadow=bracken"

test "a double click on a dialog's button doesn't bore a hole behind it" {
  set_time_limit(5m)
  (width, height, opener, closer) = each(
    (1280, 800, "Turn the ground transparent", "Cancel"),
    (1920, 1000, "Meadows", "Back to the meadow"),
  )
  tab = open_meadow(bracken)
  tab.resize(width, height)
  for name in ["Drill ×4", opener] { tab.click(name) }
  tab.double_click(closer)
  expect tab.count(css("dialog")) == 0 and tab.is_visible("Drill ×4")
}

test "a double click outside the list pours nothing, and a click elsewhere at once does" {
  set_time_limit(5m)
  tab = open_meadow(bracken)
  tab.resize(1280, 800)
  tab.point_at(css("canvas"), 141.0, 172.0)
  tab.press_in("Meadows", "enter")
  for _ in 0..2 {
    tab.pointer_down()
    tab.pointer_up()
  }

  expect tab.count(css("dialog")) == 0 and tab.texts(css(".poured")) == []
  click_at(tab, middle(geology.invent(:bracken, 7).sinkholes[4]))
  expect tab.texts(css(".poured")) == ["Green into E"]
}
