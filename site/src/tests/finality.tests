// Tests that a round is final. No claim stops the page from keeping a copy of its Expedition and
// putting that back, so these try every button and shortcut on the page.
import test_tabs { BrowserTab, css, open_blank_tab, open_tab, wait }
import ../rules/levels { Level }
import ./helpers/looking { heading }
import ./helpers/playing { choose_meadow, end_round, label, mark, open_meadow }

with test_tabs

// A shortcut's keys are pressed one after another.
type Control = button(name: Text) | shortcut(keys: List<Text>)

// The button for the next meadow only works once the replay has begun.
type Stage = just_revealed | replaying | next_meadow | chosen_again

// A round that was `played` has a bottle, a dam, a hole and a true mark for an Undo to take back.
data Ending { was_played: Bool, stage: Stage }

fn Ending.reach(self, tab: BrowserTab) {
  tab.visit("/?seed=1")
  if @was_played {
    tab.focus(label("A"))
    for key in "enter d enter b down down down down down enter".split(' ') { tab.press(key) }
    mark(tab, "g", "A", "Willow")
  }

  end_round(tab)
  if @stage is :replaying | :next_meadow { wait(2500ms) }
  if @stage == :next_meadow { tab.press_in("On to The Long Hayfield", "enter") }
  if @stage == :chosen_again { choose_meadow(tab, "Cowslip Meadow") }
}

fn Ending.points(self) -> Int {
  if @was_played { 200 } else { 0 }
}

// The points have been carried to this meadow, and it doesn't have the gauges of the first cave.
fn Ending.has_led_to(self, tab: BrowserTab, level: Level) -> Bool {
  heading(tab) == "{level.title} · {@points()} points"
    and tab.texts(css(".label"))
      != ["A 10 L/s", "B 10 L/s", "C 12 L/s", "Willow 10 L/s", "Otter 12 L/s", "Mill 10 L/s"]
}

fn Ending.still_stands(self, tab: BrowserTab) -> Bool {
  if @stage == :chosen_again { return @has_led_to(tab, :cowslip) }
  points = @points()
  shown = tab.texts(css("hgroup p, .score"))
  shown[0] == "The Long Hayfield · {points} points"
    or (@stage != :next_meadow and shown == ["Cowslip Meadow · {points} points", "{points} of 600"])
}

// The screen lists a button as [Hurry], [Hurry, on], [Hurry, disabled] or [Dismiss: ×].
fn buttons_on(tab: BrowserTab) -> List<Control> {
  tab.screen().split('[').list()[1..].filter_map(part => {
    entry = part.cut(']').0
    if entry.ends_with(", disabled") { return none }
    Control.button((entry.strip_suffix(", on") else entry).cut_text(": ").0)
  })
}

table key_for(cap: Str) -> Str? {
  "esc" => "escape"
  "←"   => "left"
  "→"   => "right"
  "↑"   => "up"
  "↓"   => "down"
  else  => none
}

// The help lists a shortcut as "H", "Ctrl Z" or "G then I".
fn shortcuts_on(tab: BrowserTab) -> List<Control> {
  for name in ["How to play", "Keys"] { tab.click(name) }
  listed = tab.texts(css("dialog dd"))
  tab.click("Back to the meadow")
  listed.map(
    caps => Control.shortcut(caps.lower_ascii().split_text(" then ").list().map(chord_for))
  )
}

fn chord_for(caps: Str) -> Text {
  caps.split(' ').list().map(cap => key_for(cap) else cap).join("+")
}

fn Control.use(self, tab: BrowserTab) {
  match self {
    :button(name) => tab.press_in(name, "enter")
    :shortcut(keys) => for key in keys { tab.press(key) }
  }
}

// Starts afresh and uses these controls. It goes on to each new button that they bring up, such as
// a dialog's or a toast's.
fn explore(tab: BrowserTab, ending: Ending, path: [Control], known: [Control]) {
  ending.reach(tab)
  for control in path { control.use(tab) }

  // A new meadow's buttons are tried in stages of their own.
  if Level.all.first_where(it => path.has(:button(it.title))) is some(chosen) {
    expect ending.has_led_to(tab, chosen) and not tab.is_visible(css(".score"))
    return
  }

  expect ending.still_stands(tab)
  if ending.stage is :just_revealed | :replaying and not tab.is_visible(css(".score")) { return }
  fresh = buttons_on(tab).filter(button => not known.has(button))
  for button in fresh { explore(tab, ending, path + [button], known + fresh) }
}

fn try_every_control(tab: BrowserTab, ending: Ending) {
  ending.reach(tab)
  offered = buttons_on(tab) + shortcuts_on(tab)
  expect offered.has(:button("Hurry")) and offered.has(:shortcut(["h"]))
  for control in offered { explore(tab, ending, [control], offered) }
}

test "no button or shortcut brings a round back once the ground is transparent" {
  set_time_limit(80m)
  (was_played, stage) =
    each((false, Stage.replaying), (true, Stage.replaying), (true, Stage.next_meadow))
  try_every_control(open_meadow(), Ending { was_played, stage })
}

// No time passes in these stages, so they do without the GPU, which makes each visit slow.
test "nor does one before the replay begins, or when the same meadow has been chosen again" {
  set_time_limit(20m)
  stage = each(Stage.just_revealed, :chosen_again)
  try_every_control(open_blank_tab(), Ending { was_played: true, stage })
}

const other_keys: List<Text> = ["backspace", "delete", "escape", "left", "up", "home", "pageup"]

test "nor does a key that the help doesn't list" {
  set_time_limit(10m)
  (tab, ending) = (open_meadow(), Ending { was_played: true, stage: each(Stage.all) })
  ending.reach(tab)
  for key in List.filled_by(26, k => "{Char(u8('a' + k))}") + other_keys {
    for held in ["", "shift+", "ctrl+", "meta+", "alt+", "ctrl+shift+"] {
      tab.press(held + key)
      expect ending.still_stands(tab)
    }
  }
}

test "a line can't be finished or begun once the ground is transparent" {
  tab = open_tab("/?seed=1")
  tab.click("Pool")
  for end in ["B 10 L/s", "Mill 10 L/s", "A 10 L/s"] { tab.press_in(end, "enter") }
  end_round(tab, by: :mouse)
  results = tab.texts(css(".score, .verdict"))
  expect results.has("gravel, which you missed")

  for end in ["Willow 10 L/s", "C 12 L/s", "Otter 12 L/s"] { tab.press_in(end, "enter") }
  expect tab.texts(css(".score, .verdict")) == results
}
