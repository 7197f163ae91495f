// Compares a sketch with the cave that's really there.
import ./cave { Cave }
import ./channel { Channel, Ground, Link }
import ./grid { Spot }
import ./junction { Junction }
import ./sketch { Mark, Sketch }

pub const connection_points = 100
pub const kind_points = 50
pub const route_points = 50
pub const false_mark_penalty = 100
pub const junction_points = 100
pub const place_points = 50
pub const false_pin_penalty = 100

// A pin is in the right place if it's within this many cells of its junction.
pub const pin_tolerance = 3

// A pencil line counts as being over a channel if it's within this many cells of it.
const route_tolerance = 2

pub type Percent = Int where 0 <= it <= 100

pub type Outcome =
  | found(kind: Ground, guess: Ground, closeness: Percent)
  | missed(kind: Ground)
  | imagined

pub data Verdict { link: Link, outcome: Outcome }

pub fn Outcome.points(self) -> Int {
  // These are the numbers that the player is promised.
  claim match self {
    :found(kind, guess, _) if kind == guess => 150 <= result <= 200
    :found(_, _, _) => 100 <= result <= 150
    :missed(_) => result == 0
    :imagined => result == -100
  }

  match self {
    :found(kind, guess, closeness) => connection_points
      + (if guess == kind { kind_points } else { 0 })
      + route_points * closeness / 100
    :missed(_) => 0
    :imagined => -false_mark_penalty
  }
}

// There's a verdict on each channel, and then on each mark that has no channel under it.
pub fn judge(cave: Cave, sketch: Sketch) -> List<Verdict> {
  // The player is only ever expected to find the cave's own channels, which can all be traced.
  claim every verdict in result { (verdict.outcome != :imagined) == cave.joins(verdict.link) }

  // A true mark always gains points, and nothing else does.
  claim every verdict in result {
    (verdict.outcome.points() > 0) == (cave.joins(verdict.link) and sketch.marks.has(verdict.link))
  }

  claim result.size >= cave.channels.size
  claim every k in 0..cave.channels.size { result[k].link == cave.channels[k].link }
  claim every k, way in cave.channels { result[k].outcome.describes(way, sketch) }

  // Every false mark gets a verdict, and there are no more penalties than false marks.
  spec false_marks = sketch.marks.keys().filter(link => not cave.joins(link))
  claim every link in false_marks { result.has(Verdict { link, outcome: :imagined }) }
  claim result.size == cave.channels.size + false_marks.size

  real = cave.channels.map(way => Verdict { link: way.link, outcome: outcome_of(way, sketch) })
  imagined = sketch.marks.keys().filter(link => not cave.joins(link))
  real + imagined.map(link => Verdict { link, outcome: :imagined })
}

// It has the channel's own kind, and the kind that the player gave it, if they marked it.
spec fn Outcome.describes(self, way: Channel, sketch: Sketch) -> Bool {
  match self {
    :found(kind, guess, _) => kind == way.kind and sketch.marks.get(way.link)?.kind == guess
    :missed(kind) => kind == way.kind and not sketch.marks.has(way.link)
    :imagined => false
  }
}

fn outcome_of(way: Channel, sketch: Sketch) -> Outcome {
  mark = sketch.marks.get(way.link) else return :missed(way.kind)
  :found(way.kind, mark.kind, closeness_of(mark, way))
}

// The line has to cover the channel and also keep to it, so scribbling everywhere doesn't pay.
fn closeness_of(mark: Mark, way: Channel) -> Percent {
  spots = way.cells.map(cell => cell.spot)

  // A single line can't be near every cell of a pool, so only the narrow parts have to be covered.
  narrows = way.cells.filter(cell => cell.ground == :passage).map(cell => cell.spot)
  min(percent_near(Set.of(narrows), mark.route), percent_near(Set.of(mark.route), spots))
}

// Each cell counts once, however often the pencil went over it.
fn percent_near(spots: Set<Spot>, others: [Spot]) -> Percent {
  if spots.is_empty() { return 0 }
  100 * spots.count(spot => others.any(other => spot.is_within(route_tolerance, other)))
    / spots.size
}

pub table PinOutcome | points: Int {
  near               | junction_points + place_points
  far                | junction_points
  missed             | 0
  imagined           | -false_pin_penalty
}

pub data PinVerdict { key spring: Size, outcome: PinOutcome }

// There's a verdict on each junction, and then on each pin for a spring that has none. The marks
// make no difference.
pub fn judge_pins(cave: Cave, pins: Map<Size, Spot>) -> List<PinVerdict> {
  spec false_pins = pins.keys().filter(spring => not cave.junctions.any(it => it.spring == spring))
  claim result.size == cave.junctions.size + false_pins.size

  // These are the numbers that the player is promised.
  claim every k, meeting in cave.junctions {
    result[k].spring == meeting.spring
      and result[k].outcome.points == match pins.get(meeting.spring) {
        some(pin) if (pin.x - meeting.spot.x).pow(2) + (pin.y - meeting.spot.y).pow(2) <= 9 => 150
        some(_) => 100
        none => 0
      }
  }

  claim every k, spring in false_pins {
    verdict = result[cave.junctions.size + k]
    verdict.spring == spring and verdict.outcome.points == -100
  }

  real =
    cave.junctions.map(it => PinVerdict { spring: it.spring, outcome: pin_outcome_of(it, pins) })
  imagined = pins.keys().filter(spring => not cave.junctions.any(it => it.spring == spring))
  real + imagined.map(spring => PinVerdict { spring, outcome: :imagined })
}

fn pin_outcome_of(meeting: Junction, pins: Map<Size, Spot>) -> PinOutcome {
  pin = pins.get(meeting.spring) else return :missed
  if pin.is_within(pin_tolerance, meeting.spot) { :near } else { :far }
}

pub fn score(verdicts: [Verdict], pin_verdicts: [PinVerdict]) -> Int {
  max(verdicts.sum(it => it.outcome.points()) + pin_verdicts.sum(it => it.outcome.points), 0)
}

pub fn perfect_score(cave: Cave) -> Int {
  cave.channels.size * (connection_points + kind_points + route_points)
    + cave.junctions.size * (junction_points + place_points)
}

// Marking everything doesn't pay: however well the rest is drawn, each false mark or pin takes 100
// off the most that a sketch can score.
pub proof fn guessing_costs(cave: Cave, sketch: Sketch) {
  spec false_marks = sketch.marks.keys().filter(link => not cave.joins(link))
  spec false_pins =
    sketch.pins.keys().filter(spring => not cave.junctions.any(it => it.spring == spring))
  spec most = perfect_score(cave) - 100 * (false_marks.size + false_pins.size)
  claim 0 <= score(judge(cave, sketch), judge_pins(cave, sketch.pins)) <= max(most, 0)

  verdicts = judge(cave, sketch)
  (real, imagined) = (verdicts[..cave.channels.size], verdicts[cave.channels.size..])

  // A channel earns at most its part of a perfect score, and the other verdicts are all penalties.
  sum_bounds(real, verdict => verdict.outcome.points(), 0, 200)
  sum_bounds(imagined, verdict => verdict.outcome.points(), -100, -100)

  // And so for the junctions and the false pins.
  pinned = judge_pins(cave, sketch.pins)
  sum_bounds(pinned[..cave.junctions.size], verdict => verdict.outcome.points, 0, 150)
  sum_bounds(pinned[cave.junctions.size..], verdict => verdict.outcome.points, -100, -100)
}
