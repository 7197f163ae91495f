// Tests of what a sketch scores.
import shading { vec2 }
import test_tabs { css, wait }
import ./helpers/caves { first_cave }
import ./helpers/looking { color_at, look, verdicts }
import ./helpers/playing { open_meadow }
import ./helpers/pointing { click_at, drag_through, middle }

with test_tabs

// README.md takes a new player through this round.
test "a first round of three bottles and three straight lines earns 571 points" {
  set_time_limit(10m)
  tab = open_meadow()
  for sinkhole in first_cave().sinkholes { click_at(tab, middle(sinkhole)) }
  expect tab.texts(css(".poured")) == ["Green into A", "Pink into B", "Blue into C"]
  expect tab.texts(css(".tool[aria-pressed=true]")) == ["Passage"]
  wait(12s)
  expect tab.texts(css("figcaption")).map(caption => Text(caption.cut(',').0))
    == ["Willow after 7 s", "Mill after 2 s", "Otter after 2 s"]

  tab.click("Gravel")
  for end in ["A 10 L/s", "Willow 10 L/s"] { tab.press_in(end, "enter") }
  tab.click("Pool")
  for end in ["B 10 L/s", "Mill 10 L/s"] { tab.press_in(end, "enter") }
  tab.click("Turn the ground transparent")
  expect tab.is_visible("You have 1 channel left to sketch.")
  tab.press("escape")

  tab.click("Passage")
  for end in ["C 12 L/s", "Otter 12 L/s"] { tab.press_in(end, "enter") }
  tab.click("Turn the ground transparent")
  expect tab.count(css("dialog")) == 0
  expect tab.texts(css("b.verdict"))
    == ["A to Willow", "200", "B to Mill", "183", "C to Otter", "188"]
  expect tab.texts(css(".score, .praise")) == ["571 of 600", "You can see through stone."]
}

test "the sketch is scored, and the next meadow starts afresh" {
  set_time_limit(5m)
  (tab, cave) = (open_meadow(), first_cave())
  click_at(tab, middle(cave.sinkholes[0]))
  tab.click("Passage")
  drag_through(tab, cave.channels[2].cells.map(cell => middle(cell.spot)))
  drag_through(tab, [middle(cave.sinkholes[1]), middle(cave.springs[0])])
  narrows = cave.channels[1].cells.filter(cell => cell.ground == :passage)
  drag_through(tab, narrows.map(cell => middle(cell.spot)))
  tab.click("Turn the ground transparent")
  expect verdicts(tab) == [
    "A to Willow: gravel, which you missed: 0",
    "B to Mill: pool (not open passage), 100% on course: 150",
    "C to Otter: open passage, 100% on course: 200",
    "B to Willow: there's no such channel: -100",
  ]
  expect tab.texts(css(".score, .praise"))
    == ["250 of 600", "You're getting the feel of the ground."]

  wait(3s)
  tab.click("On to The Long Hayfield")
  wait(200ms)
  look(tab)
  expect tab.is_visible("The Long Hayfield · 250 points")
    and tab.is_visible("0 of 5 channels sketched")
  expect tab.count(css(".label")) == 7 and tab.attribute("Green", "aria-pressed") == "true"
  expect color_at(tab, vec2(22, 17)).g > 90

  // Nothing has been done here yet, but there are points to lose.
  tab.reload()
  expect tab.browser_messages() == ["Leave site?"]
}
