// Tests that the gauges give the flow of the water that's on show.
import test_tabs { css, open_tab, wait }
import ./playing { open_meadow }

with test_tabs

test "the replay's gauges show no dam, and the notebook keeps its note of one" {
  set_time_limit(5m)
  tab = open_meadow()
  for tool in ["Dam ×1", "Green"] {
    tab.click(tool)
    tab.press_in(css(".pin", showing: "C"), "enter")
  }

  wait(200ms)
  expect tab.texts(css(".pin", showing: "→")) == ["C 12 → 6 L/s", "Otter 12 → 6 L/s"]

  tab.click("Turn the ground transparent")
  tab.click("End it")
  expect tab.texts(css(".pin"))
    == ["A 10 L/s", "B 10 L/s", "C 12 L/s", "Willow 10 L/s", "Otter 12 L/s", "Mill 10 L/s"]
  expect tab.is_visible("Below a dam, dye moves at half speed.")
}
