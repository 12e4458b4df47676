import ../rules/notation { flying }

test "a trail starts at its plane, and then spreads, drifts and fades away" {
  // This flight is halfway there at minute 455.
  flight = flying("HAL 07:00, BRI 09:00").flight(0)
  (fresh, aged) = (cut_at(flight, 0.5, 455.0), cut_at(flight, 0.5, 1055.0))
  expect fresh.middle == Curve(:halfway, :brinsea).at(0.5)
  expect aged.spread.length() > 5.0 * fresh.spread.length()
  expect aged.middle.y < fresh.middle.y - 10.0
  expect opacity(0.0) > opacity(600.0) > opacity(lifetime) and opacity(lifetime) == 0.0
}
