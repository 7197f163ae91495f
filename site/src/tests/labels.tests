// Tests that all of a label means its own place, and that no label hides another or a junction.
import random
import shading { Vec2, vec2 }
import test_tabs { BrowserTab, css, open_tab, wait }
import ../names
import ../rules/geology
import ../rules/grid { Spot }
import ../rules/junction { rows_above_springs }
import ./helpers/looking { color_at, is_pink_dye, look, marks }
import ./helpers/playing {
  end_round, label, leave_round_for, nth_label, open_meadow, open_phone, use_on,
}
import ./helpers/pointing {
  Hand, box_of, boxes_of, click_at, drag_through, middle, pixel_of, tap_at,
}

with test_tabs

const moor = "/?seed=19&meadow=owl"

test "the 16 of F's label means F, though E is nearer, and the corner of A's means A" {
  set_time_limit(5m)
  tab = open_phone(moor, 390, 800)
  Hand.finger.press(tab, (327.0, 93.0))
  Hand.finger.press(tab, (32.0, 124.0))
  expect tab.texts(css(".poured")) == ["Green into F", "Pink into A"]

  tab.tap("Dam ×2")
  Hand.finger.press(tab, (327.0, 93.0))
  expect tab.texts(css(".label", showing: "→")) == ["F 16 → 8 L/s", "Mill 24 → 16 L/s"]
  expect tab.is_visible("E 14 L/s")

  tab.tap("Passage")
  Hand.finger.press(tab, (327.0, 93.0))
  tap_at(tab, box_of(tab, label("Trout")).center)
  expect marks(tab) == ["F to Trout"]
}

// The place that a point on this label stands for. It's another only in that one's ring.
fn meant_by(spots: [Spot], at: Vec2, place: Size) -> Size {
  spots.find_where(spot => (middle(spot) - at).length() <= 3) else place
}

test "any corner of any label is its own place, for a bottle, a dam and either end of a line" {
  set_time_limit(20m)
  (width, height) = each((320, 568), (844, 340))
  tab = open_phone(moor, width, height)
  for turn in 0..12 {
    (cave, corner) = (geology.invent(:owl, 19 + turn), turn % 4)
    spots = cave.sinkholes + cave.springs
    for upper in [turn % 3, turn % 3 + 3] {
      at = box_of(tab, nth_label(upper)).corner(corner)
      sinkhole = meant_by(spots, at, upper)
      name = names.sinkhole(sinkhole)
      tab.press(if upper < 3 { "1" } else { "2" })
      click_at(tab, at)
      expect tab.texts(css(".poured")).last()?.ends_with(" into {name}") == true

      lower = 6 + (turn + upper) % 5
      below = box_of(tab, nth_label(lower)).corner(corner)
      link = "{name} to {names.spring(meant_by(spots, below, lower) - 6)}"
      for k, ends in [[at, below], [below, at], [at, below], [below, at]] {
        tab.press("o")
        if k < 2 {
          drag_through(tab, ends)
        } else {
          for end in ends { click_at(tab, end) }
        }

        expect marks(tab) == [link]
        tab.press_in("Erase {link}", "enter")
        tab.scroll_by(css("hgroup"), 0.0, -5000.0)
      }

      tab.press("d")
      click_at(tab, at)
      expect tab.has_text(nth_label(sinkhole), "→")
    }

    leave_round_for(tab, "Owl Moor")
  }
}

// The replay doesn't pour into B by itself for four seconds.
test "in the replay, the far corner of a label pours into its sinkhole" {
  set_time_limit(5m)
  (tab, sinkhole) =
    (open_phone("/?seed=7", 320, 568), middle(geology.invent(:cowslip, 7).sinkholes[1]))
  end_round(tab)
  wait(1100ms)
  corner = box_of(tab, label("B")).corner(0)
  expect corner.y < sinkhole.y and (corner - sinkhole).length() > 5
  click_at(tab, corner)
  wait(400ms)
  look(tab)
  expect is_pink_dye(color_at(tab, sinkhole + vec2(2.4, -2.2)))
}

// Each label is wholly in the meadow, has all of its text inside it, and is clear of the others.
fn expect_all_readable(tab: BrowserTab) {
  (meadow, boxes) = (tab.bounding_box(css("canvas")), tab.bounding_boxes(css(".label")))
  expect not tab.overflows_horizontally(css(".label"))
  for k, box in boxes {
    expect boxes[..k].filter(other => other.overlaps(box)) == []
    expect meadow.x <= box.x and box.x + box.width <= meadow.x + meadow.width
    expect meadow.y <= box.y and box.y + box.height <= meadow.y + meadow.height
  }
}

test "on a phone on its side, Trout's label doesn't hide Heron's gauge, or mean Heron" {
  set_time_limit(5m)
  tab = open_phone(moor, 844, 340)
  for name in ["C", "D"] { use_on(tab, "d", label(name)) }
  expect tab.texts(css(".label", showing: "→"))
    == ["C 8 → 4 L/s", "D 4 → 2 L/s", "Heron 22 → 18 L/s", "Trout 4 → 2 L/s"]
  for (width, height) in [(568, 320), (320, 568), (844, 340)] {
    tab.resize(width, height)
    expect_all_readable(tab)
  }

  tab.press("o")
  tap_at(tab, box_of(tab, label("F")).center)
  trout = tab.bounding_box(css(".label b", text: "Trout"))
  Hand.finger.press(tab, (trout.x + 4.0, trout.y + trout.height / 2.0))
  expect marks(tab) == ["F to Trout"]
}

// The smallest screens, and those on either side of each change of layout.
const widths = [320, 390, 568, 640, 641, 844, 896, 897, 993, 1280]
const heights = [320, 340, 400, 528, 530, 568, 626, 800]

test "on any screen of 320 pixels or more, every label can be read, whatever is dammed" {
  set_time_limit(20m)
  seed = each(1..=12)
  (tab, cave) = (open_tab("/?seed={seed}&meadow=owl"), geology.invent(:owl, seed))
  var rng = random.new(seed)

  // The dams lengthen the labels that are closest together, of the sinkholes or of the springs.
  row = if seed % 2 == 0 { cave.sinkholes } else { cave.springs }
  west = List<Size>.filled_by(row.size - 1, k => k).sorted_by(k => row[k + 1].x - row[k].x)[0]
  for k in [west, west + 1] {
    sinkhole = if seed % 2 == 0 {
      k
    } else {
      cave.channels.filter(way => way.link.spring == k)[0].link.sinkhole
    }

    use_on(tab, "d", nth_label(sinkhole))
  }

  var screens: List<(Int, Int)> = [(320, 320), (897, 320)]
  for width in widths { screens.push((width, heights[rng.below(heights.size)])) }
  for _ in 0..4 {
    screens.push((rng.between(320, 1400), rng.between(320, 700)))
  }

  for (width, height) in screens {
    tab.resize(width, height)
    expect_all_readable(tab)
  }

  // The labels move for the replay.
  end_round(tab)
  for (width, height) in screens[..4] {
    tab.resize(width, height)
    expect_all_readable(tab)
  }
}

test "the busiest meadow fits a phone, with each label over its own place" {
  set_time_limit(5m)
  (tab, cave) = (open_meadow("/?seed=1&meadow=owl"), geology.invent(:owl, 1))
  tab.resize(390, 800)
  tab.click("Dam ×2")
  click_at(tab, middle(cave.sinkholes[1]))
  expect not tab.overflows_horizontally(css("html"))
  labels = tab.bounding_boxes(css(".label"))
  for k, spot in cave.sinkholes + cave.springs {
    (x, y) = pixel_of(tab, middle(spot))
    expect (labels[k].x + labels[k].width / 2.0 - x).abs() < 2.0
    expect (labels[k].y + labels[k].height / 2.0 - y).abs() < 26.0
    expect not labels[..k].any(other => other.overlaps(labels[k]))
  }
}

test "on the smallest phone, no spring's label reaches as far as a junction can be" {
  tab = open_tab("/?seed=7&meadow=owl")
  tab.resize(320, 800)

  // A dam's arrow makes a label taller.
  for name in ["A", "D"] { use_on(tab, "d", label(name)) }

  boxes = boxes_of(tab, css(".label.spring"))
  for k, spring in geology.invent(:owl, 7).springs {
    expect boxes[k].center.y - boxes[k].half.y > F32(spring.y - rows_above_springs + 1)
  }
}
