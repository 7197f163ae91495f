// Tests that the rest of a double click that closes a dialog does nothing.
import test_tabs { BrowserTab, css, open_tab, wait }
import ../rules/levels { Level }
import ./helpers/caves { bracken, bracken_cave }
import ./helpers/playing { label, open_meadow }
import ./helpers/pointing { Hand, click_at, middle }

with test_tabs

test "a double click on a dialog's button doesn't bore a hole behind it" {
  set_time_limit(5m)
  (width, height, opener, closer) = each(
    (1280, 800, "Turn the ground transparent", "Cancel"),
    (1920, 1000, "Meadows", "Back to the meadow"),
  )
  tab = open_meadow(bracken)
  tab.resize(width, height)
  for name in ["Drill ×4", opener] { tab.click(name) }
  tab.double_click(closer)
  expect tab.count(css("dialog")) == 0 and tab.is_visible("Drill ×4")
}

test "a double click outside the list pours nothing, and a click elsewhere at once does" {
  set_time_limit(5m)
  tab = open_meadow(bracken)
  tab.resize(1280, 800)
  tab.point_at(css("canvas"), 141.0, 172.0)
  tab.press_in("Meadows", "enter")
  for _ in 0..2 {
    tab.pointer_down()
    tab.pointer_up()
  }

  expect tab.count(css("dialog")) == 0 and tab.texts(css(".poured")) == []
  click_at(tab, middle(bracken_cave().sinkholes[4]))
  expect tab.texts(css(".poured")) == ["Green into E"]
}

// Presses whatever is at this place in the window.
fn press_window(tab: BrowserTab, hand: Hand, x: F64, y: F64) {
  topmost = if tab.is_visible(css("dialog")) { "dialog" } else { "html" }
  box = tab.bounding_box(css(topmost))
  hand.press(tab, (x - box.x, y - box.y), element: topmost)
}

// The buttons that lead to each dialog, in a round that has begun.
const dialogs: List<List<Text>> = [
  ["Meadows"],
  ["Meadows", "Owl Moor"],
  ["How to play"],
  ["Turn the ground transparent"],
]

fn open_dialog(tab: BrowserTab, buttons: [Text]) {
  tab.visit(bracken)
  tab.press_in(label("A"), "enter")
  tab.press("b")
  for name in buttons { tab.press_in(name, "enter") }

  // The help is longer than the window.
  tab.scroll_by(css("dialog"), 0.0, 5000.0)
}

test "however a dialog is closed, a second press there changes nothing" {
  set_time_limit(10m)
  (tab, hand, buttons) = (open_tab("/"), each(Hand.all), each(dialogs))
  open_dialog(tab, buttons)
  inside = tab.bounding_boxes(css("dialog button"))
  outside = (215.0, 250.0)
  for (x, y) in inside.map(box => (box.x + box.width * 0.75, box.y + box.height * 0.8))
      + [outside] {
    open_dialog(tab, buttons)
    press_window(tab, hand, x, y)
    once = tab.screen()
    for (pause, slip) in [(0ms, 0.0), (800ms, 15.0)] {
      wait(pause)
      press_window(tab, hand, x - slip, y - slip)
      expect tab.screen() == once
    }
  }
}

test "a double click on any row leaves the question open, and the round as it was" {
  set_time_limit(5m)
  tab = open_tab(bracken)
  tab.press_in(label("A"), "enter")
  for level in Level.all {
    tab.click("Meadows")
    tab.double_click(level.title)
    expect tab.is_visible("Go to {level.title}?")
    tab.press("escape")
    expect tab.texts(css(".poured")) == ["Green into A"]
  }
}

test "a second press doesn't give the answer that appears under it, and a later one does" {
  set_time_limit(5m)
  (tab, hand, answer) = (open_tab("/"), each(Hand.all), each("Cancel", "Leave the round"))
  open_dialog(tab, ["Meadows", "Bracken Side"])
  box = tab.bounding_box(answer)
  open_dialog(tab, ["Meadows"])
  for pause in [800ms, 300ms] {
    press_window(tab, hand, box.x + 9.0, box.y + 9.0)
    expect tab.is_visible("Go to Bracken Side?") and tab.is_focused("Cancel")
    wait(pause)
  }

  press_window(tab, hand, box.x + 9.0, box.y + 9.0)
  expect tab.count(css("dialog")) == 0 and tab.is_visible("Green into A") == (answer == "Cancel")
}
