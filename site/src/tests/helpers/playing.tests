// Helpers that open the page, and play it by its keys and buttons.
import test_tabs { BrowserTab, css, open_blank_tab, wait }
import ../../rules/grid { Spot }
import ./pointing { Hand, click_at, middle }

// Drawing is slow without a real GPU, so it's only on while a test looks.
pub fn open_meadow(
  address: Str = "/?seed=1",
  width: Int = 1000,
  height: Int = 600,
  has_touch_screen: Bool = false,
) -> BrowserTab {
  tab = open_blank_tab()
  if has_touch_screen { tab.add_touch_screen() }
  tab.add_gpu()
  tab.resize(width, height)
  tab.set_frame_rate(10)
  tab.set_gpu_drawing(false)
  tab.visit(address)
  wait(200ms)
  tab
}

pub fn open_phone(address: Str, width: Int, height: Int) -> BrowserTab {
  open_meadow(address, width: width, height: height, has_touch_screen: true)
}

// Moves the cursor with the arrow keys.
pub fn walk(tab: BrowserTab, from: Spot, to: Spot) {
  for _ in 0..(to.x - from.x).abs() {
    tab.press(if to.x > from.x { "right" } else { "left" })
  }

  for _ in 0..(to.y - from.y).abs() {
    tab.press(if to.y > from.y { "down" } else { "up" })
  }
}

// The label of a sinkhole, such as "A", or of a spring, such as "Otter".
pub fn label(name: Str) -> Text { css(".label", showing: name) }

// This is for a test that goes through them all. The sinkholes count from 0, and then the springs.
pub fn nth_label(place: Int) -> Text { css(".label:nth-of-type({place + 1})") }

// Takes up the tool that's on this key, and uses it by Enter on a label.
pub fn use_on(tab: BrowserTab, key: Str, target: Str) {
  tab.press(key)
  tab.press_in(target, "enter")
}

// Takes up the pencil that's on this key, and draws a straight line between two labels.
pub fn mark(tab: BrowserTab, key: Str, from: Str, to: Str) {
  use_on(tab, key, label(from))
  tab.press_in(label(to), "enter")
}

pub fn bore(tab: BrowserTab, spot: Spot) {
  tab.press("b")
  click_at(tab, middle(spot))
}

// Ends a round that has channels left to sketch. With no hand, it uses the keyboard.
pub fn end_round(tab: BrowserTab, by: Hand? = none) {
  for button in ["Turn the ground transparent", "End it"] {
    match by {
      some(:mouse) => tab.click(button)
      some(:finger) => tab.tap(button)
      none => tab.press_in(button, "enter")
    }
  }
}

pub fn choose_meadow(tab: BrowserTab, title: Str) {
  for button in ["Meadows", title] { tab.press_in(button, "enter") }
}

// The same, from a round that has begun.
pub fn leave_round_for(tab: BrowserTab, title: Str) {
  choose_meadow(tab, title)
  tab.press_in("Leave the round", "enter")
}
