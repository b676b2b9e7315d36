// The slow, plain version of each stage that has been tuned. The tests compare the two.
import ./medians { median }
import ./shape { Point, Shape }

pub fn typical_shape(shapes: [Shape]) -> Shape {
  require shapes.size > 0

  var typical = shapes[0].leveled()
  for _ in 0..6 {
    overlays = shapes.map(shape => closer_side(shape, typical).laid_over(typical))

    // The medians of unrelated shapes may all fall on one spot, and then there's no better guess.
    typical = (Shape.of(median_points(overlays)) else break).leveled()
  }

  if 2 * shapes.count(shape => fits_better_mirrored(shape, typical)) > shapes.size {
    typical = typical.mirrored()
  }

  if 2 * shapes.count(shape => shape.best_turn(typical).x < 0.0) > shapes.size {
    typical = typical.turned(Point { x: -1.0, y: 0.0 })
  }

  typical
}

fn fits_better_mirrored(shape: Shape, target: Shape) -> Bool {
  shape.mirrored().squared_distance(target) < shape.squared_distance(target)
}

fn closer_side(shape: Shape, target: Shape) -> Shape {
  if fits_better_mirrored(shape, target) { shape.mirrored() } else { shape }
}

fn median_points(overlays: [Shape]) -> List<Point> {
  List.filled_by(overlays[0].points.size, junction => Point {
    x: median(overlays.map(overlay => overlay.points[junction].x)),
    y: median(overlays.map(overlay => overlay.points[junction].y)),
  })
}
