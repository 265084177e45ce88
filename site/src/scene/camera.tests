fn lens_at(yaw: F64) -> Lens {
  Lens(Camera.behind(point(3.0, 20.0, 10.0), yaw, 5.0), 1000.0, 800.0)
}

fn pixel(lens: Lens, place: Point) -> (F64, F64)? {
  spot = try lens.spot(place)
  (spot.x.round(), spot.y.round())
}

test "the subject stays in one place on the screen, whichever way the camera faces" {
  for yaw in [-0.8, 0.0, 0.5] {
    expect pixel(lens_at(yaw), point(3.0, 20.0, 10.0)) == (500.0, 544.0)
  }
}

test "right is right, up is up, and far things are nearer the middle" {
  expect pixel(lens_at(0.0), point(5.0, 23.0, 15.0)) == (628.0, 176.0)
  expect pixel(lens_at(0.0), point(5.0, 23.0, 25.0)) == (564.0, 184.0)
}

test "turning right moves the wood to the left" {
  (x, _) = pixel(lens_at(0.3), point(3.0, 20.0, 40.0)) else panic("it's in front")
  expect x < 400.0
}

test "what's behind the camera is left out, and a line is cut where it goes behind" {
  lens = lens_at(0.0)
  expect lens.spot(point(3.0, 20.0, 4.0)) is none
  (near, far) = lens.span(point(3.0, 20.0, 0.0), point(3.0, 20.0, 15.0)) else panic("some shows")
  expect near.depth.is_near(0.6, 1e-9) and far.depth == 10.0
}
