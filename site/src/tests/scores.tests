// Tests of what a sketch scores.
import test_tabs { css, wait }
import ./helpers/caves { first_cave }
import ./helpers/playing { open_meadow }
import ./helpers/pointing { click_at, middle }

with test_tabs

// README.md takes a new player through this round.
test "a first round of three bottles and three straight lines earns 571 points" {
  set_time_limit(10m)
  tab = open_meadow()
  for sinkhole in first_cave().sinkholes { click_at(tab, middle(sinkhole)) }
  expect tab.texts(css(".poured")) == ["Green into A", "Pink into B", "Blue into C"]
  expect tab.texts(css(".tool[aria-pressed=true]")) == ["Passage"]
  wait(12s)
  expect tab.texts(css("figcaption")).map(caption => Text(caption.cut(',').0))
    == ["Willow after 7 s", "Mill after 2 s", "Otter after 2 s"]

  tab.click("Gravel")
  for end in ["A 10 L/s", "Willow 10 L/s"] { tab.press_in(end, "enter") }
  tab.click("Pool")
  for end in ["B 10 L/s", "Mill 10 L/s"] { tab.press_in(end, "enter") }
  tab.click("Turn the ground transparent")
  expect tab.is_visible("You have 1 channel left to sketch.")
  tab.press("escape")

  tab.click("Passage")
  for end in ["C 12 L/s", "Otter 12 L/s"] { tab.press_in(end, "enter") }
  tab.click("Turn the ground transparent")
  expect tab.count(css("dialog")) == 0
  expect tab.texts(css("b.verdict"))
    == ["A to Willow", "200", "B to Mill", "183", "C to Otter", "188"]
  expect tab.texts(css(".score, .praise")) == ["571 of 600", "You can see through stone."]
}
