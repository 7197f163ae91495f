// How the sketch compared with the cave.
import icons { Icon }
import ../game
import ../names
import ../rules/scoring { Outcome, PinOutcome }

pub view Results() {
  live perfect = scoring.perfect_score(game.round.cave)

  <div class="summary" role="status">
    <p class="score"><b>"{game.score}"</b> " of {@perfect}"</p>
    <p class="praise">{praise(game.score * 100 / @perfect)}</p>
  </div>
  <ul>
    for verdict in game.verdicts key names.link(verdict.link) {
      <li>
        match verdict.outcome {
          :found(_, _, _) => <span class="success"><Icon name={icons.check}/></span>
          :missed(_) => <span class="warning"><Icon name={icons.minus}/></span>
          :imagined => <span class="danger"><Icon name={icons.x}/></span>
        }
        <div>
          <b class="verdict">{names.link(verdict.link)}</b>
          <small class="verdict muted">{explain(verdict.outcome)}</small>
        </div>
        <b class="verdict">"{verdict.outcome.points()}"</b>
      </li>
    }
    for verdict in game.pin_verdicts {
      <li>
        match verdict.outcome {
          :near | :far => <span class="success"><Icon name={icons.check}/></span>
          :missed => <span class="warning"><Icon name={icons.minus}/></span>
          :imagined => <span class="danger"><Icon name={icons.x}/></span>
        }
        <div>
          <b class="verdict">{names.junction(verdict.spring)}</b>
          <small class="verdict muted">{explain_pin(verdict.outcome)}</small>
        </div>
        <b class="verdict">"{verdict.outcome.points}"</b>
      </li>
    }
  </ul>
}

table praise(percent: Int) -> Str {
  90..=100 => "You can see through stone."
  70..=89  => "A fine survey."
  40..=69  => "You're getting the feel of the ground."
  else     => "The water kept its secrets."
}

fn explain(outcome: Outcome) -> Text {
  match outcome {
    :found(kind, guess, closeness) if kind == guess => "{kind.label}, {closeness}% on course"
    :found(kind, guess, closeness) => "{kind.label} (not {guess.label}), {closeness}% on course"
    :missed(kind) => "{kind.label}, which you missed"
    :imagined => "there's no such channel"
  }
}

table explain_pin(outcome: PinOutcome) -> Str {
  :near     => "found, within three cells"
  :far      => "found, but more than three cells off"
  :missed   => "a junction, which you missed"
  :imagined => "a false pin, as there's no such junction"
}
