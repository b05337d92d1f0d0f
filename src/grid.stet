// The grid of angles. Both of its axes are circles, so it has no edges.
import error
import json { Json }

// In degrees. Each direction has one spelling, so a half turn is 180 and never -180.
pub type Angle = Int where -180 < it <= 180

pub type Step = Int where 1 <= it <= 180 and 360 % it == 0, "has to divide 360, and be 1 to 180"

// The angles of the two bonds.
pub data Point { first: Angle, second: Angle }

pub Point is Json

pub Point is Shown {
  fn text(self) -> LogLine { "({@first}, {@second})" }
}

// Its points are those whose angles are multiples of the steps.
pub data Grid { first_step: Step, second_step: Step }

pub fn wrap(degrees: Int) -> Angle {
  claim (result - degrees) % 360 == 0

  turned = degrees.floor_mod(360)
  if turned > 180 { turned - 360 } else { turned }
}

pub fn Point.new(first: Int, second: Int) -> Point {
  Point { first: wrap(first), second: wrap(second) }
}

// The angles along one axis, in rising order.
pub fn angles(step: Step) -> List<Angle> {
  claim every angle: Angle { result.has(angle) == (angle % step == 0) }

  var found = List<Angle>()
  for degrees in -179..=180 {
    if degrees % step == 0 { found.push(degrees) }
  }

  found
}

pub fn Grid.point_count(self) -> Int { (360 / @first_step) * (360 / @second_step) }

pub fn Grid.has(self, point: Point) -> Bool {
  point.first % @first_step == 0 and point.second % @second_step == 0
}

pub fn Grid.check_has(self, point: Point) {
  if not @has(point) { fail error.other("{point} isn't on the grid") }
}

// How far apart two angles are, the short way around the circle.
spec fn distance(a: Int, b: Int) -> Int { min((a - b).abs(), 360 - (a - b).abs()) }

pub spec fn Grid.are_neighbors(self, a: Point, b: Point) -> Bool {
  (a.second == b.second and distance(a.first, b.first) == @first_step)
    or (a.first == b.first and distance(a.second, b.second) == @second_step)
}

// With a step of 180, both ways around lead to the same point, which is then listed twice.
pub fn Grid.neighbors(self, point: Point) -> List<Point> {
  claim every other: Point { result.has(other) == @are_neighbors(point, other) }
  claim if @has(point) {
    every other in result { @has(other) and other != point }
  }

  [
    Point(point.first - @first_step, point.second),
    Point(point.first + @first_step, point.second),
    Point(point.first, point.second - @second_step),
    Point(point.first, point.second + @second_step),
  ]
}
