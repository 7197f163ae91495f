// Tests of the list of meadows, and of what choosing one does.
import shading { vec2 }
import test_tabs { BrowserTab, css, open_tab, wait }
import ../rules/geology
import ../rules/levels { Level }
import ./helpers/caves { bracken, first_cave, otters_junction }
import ./helpers/looking {
  brightness, color_at, gauges, has_ring, heading, is_grass, is_in_sight, is_line_under_way, look,
}
import ./helpers/playing {
  bore, choose_meadow, end_round, label, leave_round_for, open_meadow, use_on, walk,
}
import ./helpers/pointing { cell, click_at, middle }

with test_tabs

// All that the page shows, but for its address.
fn page_of(tab: BrowserTab) -> Text { tab.screen().cut('\n').1 else "" }

test "the list has the five meadows in order, and marks the present one" {
  tab = open_tab("/?seed=7")
  tab.click("Meadows")
  expect tab.texts(css(".choice b"))
    == ["Cowslip Meadow", "The Long Hayfield", "Bracken Side", "Frost Hollow", "Owl Moor"]
  expect tab.texts(css(".choice small")) == [
    "3 sinkholes · 3 springs",
    "4 sinkholes · 3 springs",
    "5 sinkholes · 4 springs · junctions",
    "5 sinkholes · 4 springs · junctions",
    "6 sinkholes · 5 springs · junctions",
  ]
  marks = css(".choice[aria-current=true] b, .choice .badge")
  expect tab.texts(marks) == ["Cowslip Meadow", "You're here"]

  tab.press("escape")
  expect tab.count(css("dialog")) == 0 and heading(tab) == "Cowslip Meadow · 0 points"
  expect gauges(tab).starts_with("A 12, B 8, C 16, ")

  choose_meadow(tab, "Frost Hollow")
  tab.click("Meadows")
  expect tab.texts(marks) == ["Frost Hollow", "You're here"]
}

test "closing the list changes nothing, and keeps a line that's under way" {
  tab = open_tab("/?seed=7")
  tab.focus(label("A"))
  for key in ["enter", "h", "g", "enter"] { tab.press(key) }
  before = tab.screen()
  expect is_line_under_way(tab)

  tab.click("Meadows")
  for key in ["enter", "d", "h"] { tab.press(key) }
  each(tab.press("escape"), tab.click("Back to the meadow"))
  expect tab.screen() == before and tab.is_focused("Meadows")
}

test "the last meadow can be chosen first, and the year then begins again" {
  tab = open_tab("/?seed=7")
  for name in ["Meadows", "Owl Moor"] { tab.click(name) }
  expect heading(tab) == "Owl Moor · 0 points"
  expect gauges(tab)
    == "A 4, B 6, C 16, D 20, E 10, F 16, Willow 14, Otter 16, Mill 22, Heron 10, Trout 10"
  expect tab.texts(css(".tool:enabled")).join(", ")
    == "Green, Pink, Blue, Amber, Dam ×2, Drill ×4, Passage, Pool, Gravel, Junction, Hurry"

  end_round(tab)
  expect tab.is_visible("On to Cowslip Meadow")
}

test "a meadow that's chosen straight away looks just as it does at its own address" {
  set_time_limit(5m)
  (tab, level) = (open_tab("/?seed=7"), each(Level.all))
  choose_meadow(tab, level.title)
  expect page_of(tab) == page_of(open_tab("/?seed=7&meadow={level.name}"))
}

// Pours green into A, dams E, and bores and pins over Otter's junction.
fn survey_bracken(tab: BrowserTab) {
  tab.press_in(label("A"), "enter")
  use_on(tab, "d", label("E"))
  bore(tab, otters_junction)
  use_on(tab, "j", label("Otter"))
  click_at(tab, middle(otters_junction))
  expect tab.count(css(".poured, .hole, .hole-number, .junction-pin")) == 4
    and gauges(tab).contains("→")
}

test "a finished round's points go to the chosen meadow, and nothing else does" {
  set_time_limit(10m)
  tab = open_meadow(bracken)
  survey_bracken(tab)
  end_round(tab)
  tab.click("Hurry")
  wait(2s)
  choose_meadow(tab, "The Long Hayfield")
  expect heading(tab) == "The Long Hayfield · 150 points" and not gauges(tab).contains("→")
  expect tab.count(css(".poured, figure, .hole, .hole-number, .junction, .junction-pin, .score"))
    == 0
  expect tab.texts(css(".tool:enabled")).join(", ")
    == "Green, Pink, Blue, Dam ×1, Drill ×4, Passage, Pool, Gravel, Hurry"
  expect tab.texts(css(".tool[aria-pressed=true]")) == ["Green"]
  look(tab)
  expect is_grass(color_at(tab, middle(otters_junction)))

  // Nor does leaving a round part way lose them.
  tab.press_in(label("A"), "enter")
  leave_round_for(tab, "Owl Moor")
  expect heading(tab) == "Owl Moor · 150 points"
}

test "a round that's left part way earns nothing, and leaves no tool, line or cursor behind" {
  set_time_limit(5m)
  (tab, level) = (open_meadow(bracken), each(Level.bracken, :cowslip))
  survey_bracken(tab)
  for key in ["h", each("j", "g")] { tab.press(key) }
  for key in ["enter", "up"] { tab.press_in(label("Heron"), key) }
  expect tab.count(css(".cursor")) == 1

  leave_round_for(tab, level.title)
  expect tab.count(css(".cursor")) == 0
  expect page_of(tab) == page_of(open_meadow("/?seed=8&meadow={level.name}"))
}

test "choosing the present meadow again draws a new one, on solid ground" {
  set_time_limit(10m)
  (tab, hole) = (open_meadow(), vec2(22.5, 17.5))
  tab.press("b")
  click_at(tab, hole)
  end_round(tab)
  wait(1500ms)
  look(tab)
  expect not is_grass(color_at(tab, hole))

  choose_meadow(tab, "Cowslip Meadow")
  look(tab)
  expect is_grass(color_at(tab, hole))
  for spot in geology.invent(:cowslip, 2).sinkholes {
    expect brightness(color_at(tab, middle(spot))) < 15
  }
}

test "the whole list fits the smallest phone, and the chosen meadow opens in sight" {
  tab = open_tab("/?seed=7")
  tab.resize(320, 800)
  tab.tap("Meadows")
  for part in ["html", "dialog"] { expect not tab.overflows_horizontally(css(part)) }
  for level in Level.all {
    expect is_in_sight(tab, level.title, 320, 800) and not tab.overflows_horizontally(level.title)
  }

  tab.tap("Frost Hollow")
  expect is_in_sight(tab, css("canvas"), 320, 800)
  expect gauges(tab).starts_with("A 10, B 20, C 14, D 30, E 16, ")
}

test "a refusal isn't left over in the chosen meadow" {
  tab = open_tab("/?seed=7&meadow=owl")
  for _ in 0..2 { use_on(tab, "d", label("A")) }

  use_on(tab, "b", label("B"))
  expect tab.is_visible("That stream is already dammed.") and tab.count(css(".toast")) == 2
  leave_round_for(tab, "Bracken Side")
  expect tab.count(css(".toast")) == 0 and tab.is_focused("Meadows")
}

test "the drill's aim outlasts going on to the next meadow, but not choosing one" {
  set_time_limit(10m)
  (tab, aim, is_chosen) = (open_meadow(), cell(22, 18), each(true, false))
  end_round(tab)
  tab.focus(label("A"))
  walk(tab, first_cave().sinkholes[0], aim)
  wait(2500ms)
  if is_chosen {
    choose_meadow(tab, "The Long Hayfield")
  } else {
    tab.press_in("On to The Long Hayfield", "enter")
  }

  tab.press("b")
  look(tab)
  expect has_ring(tab, aim) == not is_chosen
}
