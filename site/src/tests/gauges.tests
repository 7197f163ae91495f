// Tests that the gauges give the flow of the water that's on show.
import test_tabs { BrowserTab, css, open_tab, wait }
import ../rules/expedition { Expedition }
import ../rules/levels { Level }
import ../rules/round { Round }
import ./helpers/playing { end_round, label, nth_label, open_meadow, use_on }

with test_tabs

test "the replay's gauges show no dam, and the notebook keeps its note of one" {
  set_time_limit(5m)
  tab = open_meadow()
  for tool in ["Dam ×1", "Green"] {
    tab.click(tool)
    tab.press_in(label("C"), "enter")
  }

  wait(200ms)
  expect tab.texts(css(".label", showing: "→")) == ["C 12 → 6 L/s", "Otter 12 → 6 L/s"]

  end_round(tab, by: :mouse)
  expect tab.texts(css(".label"))
    == ["A 10 L/s", "B 10 L/s", "C 12 L/s", "Willow 10 L/s", "Otter 12 L/s", "Mill 10 L/s"]
  expect tab.is_visible("Below a dam, dye moves at half speed.")

  wait(2500ms)
  tab.click("On to The Long Hayfield")
  expect figures_on(tab) == figures_for(Expedition(:hay, 2).round)
}

// What each gauge should read, going by the channels and the dams of this water.
fn figures_for(water: Round) -> List<Text> {
  all = water.cave.channels
  places = List.filled_by(water.cave.sinkholes.size, k => all.filter(way => way.link.sinkhole == k))
    + List.filled_by(water.cave.springs.size, k => all.filter(way => way.link.spring == k))

  places.map(ways => {
    natural = ways.sum(way => way.flow)
    lost = ways.filter(way => water.dams.has(way.link.sinkhole)).sum(way => way.flow / 2)
    if lost == 0 { "{natural} L/s" } else { "{natural} → {natural - lost} L/s" }
  })
}

fn figures_on(tab: BrowserTab) -> List<Text> {
  tab.texts(css(".label")).map(label => Text(label.cut(' ').1 else ""))
}

test "whichever streams are dammed, the gauges follow the round and then its replay" {
  set_time_limit(5m)
  level = each(Level.all)
  first = each(0..level.sinkholes)
  tab = open_tab("/?seed={first}&meadow={level.name}")
  var twin = Expedition(level, first)
  for k in 0..level.dams {
    sinkhole = (first + k) % level.sinkholes
    use_on(tab, "d", nth_label(sinkhole))
    twin.play(:dam(sinkhole))
    expect figures_on(tab) == figures_for(twin.round)
  }

  end_round(tab)
  twin.reveal_ground()
  expect figures_on(tab) == twin.replay.map(replay => figures_for(replay.flow))
}
