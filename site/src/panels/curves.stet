// Turns a spring's readings into the outline of a chart.
import ../rules/channel { Ground }
import ../rules/plume { detection_limit, ticks_per_second }

// Every chart has the same scales, so that plumes can be compared by eye.
pub const seconds = 60
pub const width = 240
pub const height = 40
const full_reading = 30_000.0
const ticks_per_point = seconds * ticks_per_second / width

// Heights go by the square root, so that a faint plume shows beside a sharp one.
fn fullness_of(reading: Int) -> F64 {
  if reading < detection_limit { 0.0 } else { min(F64(reading) / full_reading, 1.0).sqrt() }
}

// Returns an SVG path.
pub fn outline(readings: [Int]) -> Text {
  points = min(readings.size / ticks_per_point, width)
  var path = "M0 {height}"
  for x in 0..points {
    fullness = fullness_of(readings[x * ticks_per_point])
    path.add("L{x} {(F64(height) * (1.0 - fullness)).to_fixed(1)}")
  }

  path + "V{height}"
}

// The guide's shapes are drawn on the first half of a chart.
pub const guide_seconds = 30
pub const guide_width = width * guide_seconds / seconds

// The usual plume from each kind of channel.
pub table typical(kind: Ground) -> Str {
  :passage => "M0 40H7C11 40 12 3 15 3S19 40 27 40H120"
  :pool    => "M0 40H9C16 40 16 28 30 29S80 33 120 35V40"
  :gravel  => "M0 40H22C42 40 48 25 64 25S95 39 120 40"
}

expect outline(List.filled(5, detection_limit - 1)) == "M0 40L0 40.0V40"
expect outline([]) == "M0 40V40"
expect outline(List.filled(5, 7500) + List.filled(5, 90_000)) == "M0 40L0 20.0L1 0.0V40"
expect outline(List.filled(5000, 0)).ends_with("L239 40.0V40")
