// Reads the seeds that `init` and `amend` are given.
import cli
import error
import io
import ./folder { NewSeed }
import ./grid { Grid, Point }

// A shape's file, and the two angles to try it at.
pub type SeedOption = (cli.File, Int, Int)

pub fn read(layout: Grid, options: [SeedOption]) -> List<NewSeed> {
  var seeds = List<NewSeed>()
  for (file, first, second) in options {
    point = Point(first, second)
    if not layout.has(point) {
      fail error.other("{file}: {point} isn't on the grid, whose angles are multiples of the step")
    }

    shape = io.read(file.path())
    if shape.is_empty() { fail error.other("{file}: the shape is empty") }
    seeds.push(NewSeed(point, file.text(), shape))
  }

  seeds
}
