// Finds the typical wing, which every wing is laid over. It's made of medians, so that badly marked
// wings don't bend it, and it takes no notice of districts, so that it can't favor one.
import parallel
import sorted
import ./shape { Point, Shape }

// Wings are so alike that the fit settles in two or three rounds, even from a bad first wing.
const rounds = 6

// The result lies level, and faces the way that most of the photographs do.
pub fn typical_shape(shapes: [Shape]) -> Shape {
  require shapes.size > 0

  var typical = shapes[0].leveled()
  for _ in 0..rounds {
    overlays = parallel.map(shapes, shape => closer_side(shape, typical).laid_over(typical))

    // The medians of unrelated shapes may all fall on one spot, and then there's no better guess.
    typical = (Shape.of(medians(overlays)) else break).leveled()
  }

  if 2 * shapes.count(shape => fits_better_mirrored(shape, typical)) > shapes.size {
    typical = typical.mirrored()
  }

  if 2 * shapes.count(shape => shape.best_turn(typical).x < 0.0) > shapes.size {
    typical = typical.turned(Point { x: -1.0, y: 0.0 })
  }

  typical
}

fn fits_better_mirrored(shape: Shape, target: Shape) -> Bool {
  shape.mirrored().squared_distance(target) < shape.squared_distance(target)
}

fn closer_side(shape: Shape, target: Shape) -> Shape {
  if fits_better_mirrored(shape, target) { shape.mirrored() } else { shape }
}

// Returns the median position of each junction.
pub fn medians(overlays: [Shape]) -> List<Point> {
  List.filled_by(overlays[0].points.size, junction => Point {
    x: median(overlays.map(overlay => overlay.points[junction].x)),
    y: median(overlays.map(overlay => overlay.points[junction].y)),
  })
}

pub fn median(values: [F64]) -> F64 {
  (sorted.quantiles(values, [0.5]) else panic("there's a value, and none is NaN"))[0]
}
