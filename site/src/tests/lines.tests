// Tests of drawing lines: which clicks and drags begin or end one, and which only steer it.
import random
import shading { vec2 }
import test_tabs { BrowserTab, css, open_tab }
import ../names
import ../rules/channel { Link }
import ../rules/geology
import ../rules/grid { Spot }
import ../rules/levels { Level }
import ./helpers/caves { bracken, bracken_cave, first_cave }
import ./helpers/looking { brightness, color_at, is_grass, is_line_under_way, look, marks }
import ./helpers/playing { label, nth_label, open_meadow, use_on, walk }
import ./helpers/pointing {
  box_of, boxes_of, cell, click_at, drag_through, middle, point_at, tap_at,
}

with test_tabs

// Each of these counts as a click.
type Input = mouse | finger | shaky_hand | keyboard

// The keyboard's cursor starts at `from`.
fn click_by(tab: BrowserTab, input: Input, from: Spot, spot: Spot) {
  match input {
    :mouse => click_at(tab, middle(spot))
    :finger => tap_at(tab, middle(spot))
    :shaky_hand => drag_through(tab, [middle(spot), middle(spot) + vec2(0.6, 0.6)])
    :keyboard => {
      walk(tab, from, spot)
      tab.press("enter")
    }
  }
}

test "a click on B's channel, four cells from C, steers the line through that cell" {
  set_time_limit(5m)
  (tab, cave) = (open_meadow(bracken), bracken_cave())
  tab.click("Pool")
  for spot in [cave.sinkholes[1], cell(24, 13), cave.springs[3]] { click_at(tab, middle(spot)) }
  expect marks(tab) == ["B to Heron"]

  look(tab)
  chalk = color_at(tab, middle(cell(24, 13)))
  expect chalk.b > chalk.r + 60
}

test "a click, a tap or Enter four cells from Otter doesn't end the line there" {
  (tab, cave) = (open_tab("/?seed=1"), first_cave())
  stops = [cave.sinkholes[0], cell(24, 32), cave.springs[0]]
  input = each(Input.all)
  tab.click("Gravel")
  tab.focus("A 10 L/s")
  for k, spot in stops { click_by(tab, input, stops[max(k - 1, 0)], spot) }
  expect marks(tab) == ["A to Willow"] and not is_line_under_way(tab)
}

test "a click two cells from Otter ends the line there" {
  tab = open_tab("/?seed=1")
  tab.click("Pool")
  for spot in [first_cave().sinkholes[0], cell(26, 32)] { click_at(tab, middle(spot)) }
  expect marks(tab) == ["A to Otter"]
}

test "a click on a label begins a line, begins it again or ends it" {
  tab = open_tab("/?seed=1")
  tab.click("Pool")
  for name in ["A", "B", "Mill"] { click_at(tab, box_of(tab, label(name)).center) }
  expect marks(tab) == ["B to Mill"]
}

test "a drag that's let go four cells from Willow ends there" {
  tab = open_tab("/?seed=1")
  tab.click("Pool")
  drag_through(tab, [middle(first_cave().sinkholes[0]), middle(cell(14, 33))])
  expect marks(tab) == ["A to Willow"]
}

test "the far corner of a label ends a line, though it's over five cells from its spring" {
  tab = open_tab("/?seed=1")
  tab.resize(390, 800)
  willow = box_of(tab, label("Willow"))
  corner = willow.center - willow.half + vec2(0.3, 0.3)
  expect (corner - middle(first_cave().springs[0])).length() > 5

  // A phone's page scrolls, which moves the labels in the window.
  tab.click("Pool")
  tab.scroll_by(css(".hint"), 0.0, 30.0)
  for at in [middle(first_cave().sinkholes[0]), corner] { click_at(tab, at) }
  expect marks(tab) == ["A to Willow"]
}

test "Enter on a label ends the line, as a click there does" {
  tab = open_tab("/?seed=1")
  tab.click("Pool")
  tab.press_in("A 10 L/s", "enter")
  click_by(tab, :keyboard, first_cave().sinkholes[0], cell(29, 29))
  expect marks(tab) == ["A to Otter"]
}

test "a press that strays a cell is a drag, even if it comes back" {
  (tab, at) = (open_tab("/?seed=1"), middle(cell(24, 32)))
  tab.click("Pool")
  click_at(tab, middle(first_cave().sinkholes[0]))
  drag_through(tab, [at, at + vec2(0, 0.9), at - vec2(0, 0.9), at])
  expect marks(tab) == []
  drag_through(tab, [at, at + vec2(0, 1.1), at])
  expect marks(tab) == ["A to Otter"]
}

test "a drag from outside the rings carries on the line that's under way" {
  (tab, cave) = (open_tab(bracken), bracken_cave())
  tab.click("Pool")
  click_at(tab, middle(cave.sinkholes[1]))
  drag_through(tab, [middle(cell(24, 13)), middle(cave.springs[3])])
  expect marks(tab) == ["B to Heron"]
}

test "two quick lines can end at the same spring" {
  tab = open_tab("/?seed=1")
  tab.click("Pool")
  for name in ["A", "Willow", "B", "Willow"] { tab.press_in(label(name), "enter") }
  expect marks(tab) == ["A to Willow", "B to Willow"]
}

test "only a click in a ring or on a label changes a line's ends" {
  set_time_limit(10m)
  (level, width) = (each(Level.all), each(390, 1280))
  seed = width + Int(level)
  (tab, cave) = (open_tab("/?seed={seed}&meadow={level.name}"), geology.invent(level, seed))
  var rng = random.new(seed)
  tab.resize(width, 800)
  (spots, labels, first_spring) =
    (cave.sinkholes + cave.springs, boxes_of(tab, css(".label")), level.sinkholes)

  for turn in 0..24 {
    input = Input.all[turn % Input.all.size]
    (start, near) = (rng.below(spots.size), rng.below(spots.size))
    spot = Spot { x: spots[near].x + rng.between(-4, 4), y: spots[near].y + rng.between(-5, 5) }
    gaps = spots.map(other => (middle(other) - middle(spot)).length() - 3)
      + labels.map(label => label.gap_to(middle(spot)))

    // A pointer that's within a pixel of an edge could land on either side of it.
    if input != :keyboard and gaps.any(gap => gap.abs() < 0.15) { continue }
    hit = gaps.find_where(gap => gap <= 0).map(k => k % spots.size) else start

    use_on(tab, "p", nth_label(start))
    tab.focus(nth_label(near))
    click_by(tab, input, spots[near], spot)
    var ends = [start, hit]
    if (hit < first_spring) == (start < first_spring) {
      expect marks(tab) == [] and is_line_under_way(tab)
      ends[0] = if hit < first_spring { first_spring } else { 0 }
      tab.press_in(nth_label(ends[0]), "enter")
    }

    ends.sort()
    name = names.link(Link { sinkhole: ends[0], spring: ends[1] - first_spring })
    expect marks(tab) == [name] and not is_line_under_way(tab)
    tab.press_in("Erase {name}", "enter")
  }
}

test "a right click doesn't end a line" {
  (tab, cave) = (open_tab("/?seed=1"), first_cave())
  tab.click("Pool")
  click_at(tab, middle(cave.sinkholes[0]))
  point_at(tab, middle(cave.springs[2]))
  tab.right_click(css("canvas"))
  click_at(tab, middle(cave.springs[0]))
  expect marks(tab) == ["A to Willow"]
}

test "a dragged line is drawn where it went, and can be changed and erased" {
  set_time_limit(5m)
  (tab, on_the_line) = (open_meadow(), vec2(20.5, 15.5))
  tab.click("Passage")
  drag_through(tab, [vec2(11, 7), vec2(20.5, 10), vec2(20.5, 24), vec2(10, 32)])
  expect marks(tab) == ["A to Willow"]
  expect tab.is_visible("1 of 3 channels sketched")
  look(tab)
  expect brightness(color_at(tab, on_the_line)) > 235

  tab.type("Kind of A to Willow", "pool")
  look(tab)
  blue_chalk = color_at(tab, on_the_line)
  expect blue_chalk.b > blue_chalk.r + 60

  tab.click("Erase A to Willow")
  look(tab)
  expect is_grass(color_at(tab, on_the_line))
}
