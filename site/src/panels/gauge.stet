// How a flow is written, on a label or in a hole's log.

// Once a dam has lowered a flow, the gauge shows what it was before as well.
pub fn reading(natural: Int, now: Int) -> Text {
  if now == natural { "{now} L/s" } else { "{natural} → {now} L/s" }
}
