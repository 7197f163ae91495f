// Tests that the game asks before a reload or a chosen meadow loses a round, and only then.
import test_tabs { BrowserTab, css, open_tab }
import ./helpers/caves { bracken, bracken_cave, otter, otters_junction }
import ./helpers/looking { gauges, heading, is_line_under_way }
import ./helpers/playing { choose_meadow, end_round, label, mark, use_on, walk }
import ./helpers/pointing { cell, click_at, middle }

with test_tabs

test "the browser asks before a reload loses a bottle, a dam, a hole or a mark" {
  tab = open_tab("/?seed=1")
  tab.press("d")
  tab.reload()
  expect tab.browser_messages() == []

  keys = each("enter", "d enter", "b down down down down down enter", "g enter tab tab tab enter")
  tab.focus("A 10 L/s")
  for key in keys.split(' ') { tab.press(key) }
  tab.reload()
  expect tab.browser_messages() == ["Leave site?"]
}

test "the browser asks before a reload loses a pin" {
  tab = open_tab(bracken)
  tab.click("Junction")
  for spot in [otter, cell(28, 17)] { click_at(tab, middle(spot)) }
  tab.reload()
  expect tab.browser_messages() == ["Leave site?"]
}

fn is_asking(tab: BrowserTab) -> Bool {
  tab.is_visible(css("dialog", showing: "round will be lost"))
}

test "choosing a meadow asks before it throws a round away, and no changes nothing" {
  tab = open_tab(bracken)
  tab.press_in(label("A"), "enter")
  before = tab.screen()
  for name in ["Meadows", "Bracken Side"] { tab.click(name) }
  expect is_asking(tab)

  each(tab.click("Cancel"), tab.press("escape"))
  expect tab.screen() == before and tab.is_focused("Meadows")
  expect tab.texts(css(".poured, .tool[aria-pressed=true]")) == ["Pink", "Green into A"]
  expect gauges(tab).starts_with("A 8, B 22, C 8, D 16, E 12, ")

  for name in ["Meadows", "Bracken Side", "Leave the round"] { tab.click(name) }
  expect tab.texts(css("dialog, .poured, .tool[aria-pressed=true]")) == ["Green"]
  expect gauges(tab).starts_with("A 10, B 12, C 26, D 14, E 10, ")
}

test "it asks after only a dam, a hole, a mark or a pin, and no keeps a line that's under way" {
  set_time_limit(5m)
  tab = open_tab(bracken)
  tab.focus(label("E"))
  keys = each(
    "d enter",
    "b down down down down down enter",
    "g enter tab enter",
    "j tab enter up up up up up up up up enter",
  )
  for key in keys.split(' ') { tab.press(key) }
  tab.press("h")
  use_on(tab, "p", label("A"))
  before = tab.screen()
  choose_meadow(tab, "Owl Moor")
  expect is_asking(tab)

  // The focus starts on Cancel, so a second Enter does no harm.
  tab.press("enter")
  expect tab.screen() == before and is_line_under_way(tab)
}

test "a round whose ground is transparent needs no question" {
  tab = open_tab(bracken)
  use_on(tab, "j", label("Otter"))
  walk(tab, bracken_cave().springs[1], otters_junction)
  tab.press("enter")
  end_round(tab)
  choose_meadow(tab, "The Long Hayfield")
  expect tab.count(css("dialog")) == 0 and heading(tab) == "The Long Hayfield · 150 points"
}

test "a mark that has been erased leaves nothing to ask about, and the seed is kept" {
  tab = open_tab("/?seed=7")
  mark(tab, "o", "A", "Willow")
  tab.click("Erase A to Willow")
  if each(true, false) {
    choose_meadow(tab, "Owl Moor")
    expect tab.count(css("dialog")) == 0
    expect gauges(tab).starts_with("A 4, B 6, C 16, D 20, E 10, F 16, ")
  } else {
    tab.reload()
    expect tab.browser_messages() == []
  }
}

test "a round that has only been seen leaves nothing to ask about, but the seed goes up" {
  tab = open_tab("/?seed=7")
  tab.click("Hurry")
  end_round(tab)
  expect tab.attribute("Hurry", "aria-pressed") == "false"
  expect tab.texts(css(".score, .praise")) == ["0 of 600", "The water kept its secrets."]
  tab.reload()
  expect tab.browser_messages() == []

  end_round(tab)
  choose_meadow(tab, "Owl Moor")
  expect tab.count(css("dialog")) == 0
  expect gauges(tab).starts_with("A 8, B 20, C 6, D 4, E 16, F 26, ")
}
