import ../rules/hole { hole_radius }
import ../rules/grid { Column, Row, Spot }
import ../rules/junction { rows_above_springs, rows_below_sinkholes }

// The mouths are as near as a junction allows, with the most water that two channels can bring.
test "a junction is never too near the water for a hole to be bored over it" (x: Column, y: Row) {
  if y < rows_below_sinkholes or y + rows_above_springs >= 40 { return }
  at = center_of(Spot { x, y })
  for east in -8..=8 {
    (sinkhole, spring) =
      (vec2(F32(east), -F32(rows_below_sinkholes)), vec2(F32(east), F32(rows_above_springs)))
    mouths = [
      Mouth { at: at + sinkhole, is_spring: false, flow: 32 },
      Mouth { at: at + sinkhole, is_spring: false, flow: 16, flood: 1 },
      Mouth { at: at + spring, is_spring: true, flow: 32 },
    ]
    expect distance_to_water(at, mouths) >= hole_radius
  }
}
