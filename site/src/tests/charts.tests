// Tests that the charts show each plume, and that they and the guide say what time they show.
import test_tabs { BrowserTab, css, wait }
import ./helpers/caves { first_cave }
import ./helpers/playing { open_meadow }
import ./helpers/pointing { click_at, middle }

with test_tabs

fn with_a_plume(width: Int) -> BrowserTab {
  tab = open_meadow()
  tab.resize(width, 800)
  tab.press_in("A 10 L/s", "enter")
  wait(20s)
  tab
}

test "a plume that's seen after 7 s rises there, by its chart's labels" {
  set_time_limit(5m)
  tab = with_a_plume(each(390, 1000))
  expect tab.has_text(css("figcaption"), "Willow after 7 s")
  expect tab.texts(css("figure .axis span"))
    == ["0 s", "10 s", "20 s", "30 s", "40 s", "50 s", "60 s"]

  chart = tab.bounding_box(css("figure svg"))
  for k, label in tab.bounding_boxes(css("figure .axis span")) {
    line = chart.x + chart.width * F64(k) / 6.0
    anchor = if k == 0 { 0.0 } else if k == 6 { 1.0 } else { 0.5 }
    expect (label.x + label.width * anchor - line).abs() < 1.0
  }

  // A point is written as "L28 37.5", in a drawing that's 240 wide with its baseline at 40.
  expect tab.attribute(css("figure svg"), "viewBox") == "0 0 240 40"
  path = tab.attribute(css("figure path"), "d") else ""
  rise = path.split('L').list()[1..].first_where(point => not point.ends_with(" 40.0"))
  expect rise?.cut(' ').0.to_int().map(x => x * 60 / 240) == 7
}

test "the guide shows its own span, and every label is readable on a phone" {
  set_time_limit(5m)
  tab = with_a_plume(each(320, 390))
  expect tab.texts(css(".guide .axis span")) == ["0 s", "30 s", "0 s", "30 s", "0 s", "30 s"]
  expect not tab.overflows_horizontally(css("html"))

  labels = tab.bounding_boxes(css(".axis span, figcaption, .guide b, .guide small"))
  for k, label in labels {
    expect label.height >= 12.0 and not labels[..k].any(other => other.overlaps(label))
  }
}

test "the notebook charts each plume, and accounts for the whole bottle" {
  set_time_limit(20m)
  (tab, cave) = (open_meadow(), first_cave())
  click_at(tab, middle(cave.sinkholes[2]))
  click_at(tab, middle(cave.sinkholes[0]))
  wait(1s)
  expect tab.texts(css(".poured")) == ["Green into C", "Pink into A"]
  expect tab.texts(css(".underground")) == ["100% underground", "100% underground"]
  expect tab.count(css("figure")) == 0

  tab.click("Hurry")
  wait(15s)
  expect tab.texts(css("figcaption"))
    == ["Otter after 2 s, 100% so far", "Willow after 7 s, 100% so far"]
  expect tab.texts(css(".underground")) == ["0% underground", "0% underground"]

  // The fourth second is at x = 16, where the passage's plume has risen and the gravel's is flat.
  expect tab.attribute(css(".dye-green figure path"), "d")?.contains("L16 40.0") == false
  expect tab.attribute(css(".dye-pink figure path"), "d")?.contains("L16 40.0") == true
}
