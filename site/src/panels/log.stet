// What each test hole has found.
import ../game
import ./gauge

pub view Log() {
  for k, hole in game.round.holes key k {
    lines = hole.log(game.round.cave, game.round.dams)
    <article class="hole">
      <b>"Hole {k + 1}"</b>
      <ul>
        if lines.is_empty() { <li class="muted">"solid rock"</li> }
        for place, line in lines key place {
          <li>
            "{line.ground.label}, {gauge.reading(line.flow, line.flow_now)}"
            for n, dye in line.dyes key n {
              if n == 0 { ", with " } else if n == line.dyes.size - 1 { " and " } else { ", " }
              <b class="dye dye-{dye.name}">{dye.name}</b>
            }
          </li>
        }
      </ul>
    </article>
  }
}
