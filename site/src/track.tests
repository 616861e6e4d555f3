fn is_near(point: Point, x: F64, y: F64) -> Bool { point.distance_to(Point { x, y }) < 0.001 }

test "the road runs clockwise from the top" {
  expect is_near(Spot { along: 0.0 }.point(), 0.0, -335.0)
  expect is_near(Spot { along: lap / 4.0, out: 10.0 }.point(), 545.0, 0.0)
  expect is_near(Spot { along: lap / 2.0, out: -35.0 }.point(), 0.0, 300.0)
  expect is_near(Spot { along: -lap / 4.0 }.point(), -535.0, 0.0)
}

test "the road has no gaps, even from one lap to the next" {
  for step in -3000..6000 {
    here = Spot { along: F64(step) }.point()
    expect (here.distance_to(Spot { along: F64(step + 1) }.point()) - 1.0).abs() < 0.001
    expect here.out().abs() < 0.001
  }
}
