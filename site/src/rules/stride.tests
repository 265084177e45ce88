type Hundredths = Int where -120 <= it <= 120

test "a stride points along the slope and the heading" (rising: Hundredths, turned: Hundredths) {
  (slope, heading) = (F64(rising) / 100.0, F64(turned) / 100.0)
  (x, y, z) = stride(0.2, slope, heading)
  expect x.atan2(z).is_near(heading, 1e-12)
  expect y.atan2(x.hypot(z)).is_near(slope, 1e-12)
}
