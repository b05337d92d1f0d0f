expect wrap(-180) == 180 and wrap(270) == -90 and wrap(-720) == 0
expect angles(90) == [-90, 0, 90, 180]
expect angles(120) == [-120, 0, 120]

test "a corner's neighbors are across the wraparound" {
  grid = Grid { first_step: 15, second_step: 30 }
  expect grid.neighbors(Point(180, -150))
    == [Point(165, -150), Point(-165, -150), Point(180, 180), Point(180, -120)]
}

test "at every step, a neighbor is another point of the grid, and leads back" {
  step = Step.of(each(1..=180)) else return
  grid = Grid { first_step: step, second_step: step }
  expect grid.point_count() == angles(step).size.pow(2)
  for angle in angles(step) {
    point = Point(angle, -angle)
    for neighbor in grid.neighbors(point) {
      expect grid.has(neighbor) and neighbor != point
      expect grid.neighbors(neighbor).has(point)
    }
  }
}
