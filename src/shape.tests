import math { tau }
import random
import ./samples { jittered, plain_wing, rephotographed, shape_of }

fn distance(a: [Point], b: [Point]) -> F64 { shape_of(a).squared_distance(shape_of(b)).sqrt() }

fn points(pairs: [(Int, Int)]) -> List<Point> {
  pairs.map(((x, y)) => Point { x: F64(x), y: F64(y) })
}

test "moving, turning and enlarging don't change a distance" (seed: u32, scatter: u8) {
  var rng = random.new(seed)
  a = jittered(plain_wing(), F64(scatter), edit rng)
  b = jittered(plain_wing(), F64(scatter), edit rng)
  moved = distance(rephotographed(a, edit rng), rephotographed(b, edit rng))
  expect (moved - distance(a, b)).abs() < 1e-13
  expect distance(a, rephotographed(a, edit rng)) < 1e-13
}

test "the unit can be as large or small as a float allows" {
  zoom = each(1e-310, 1e-200, 1e200, 1e305)
  expect distance(plain_wing(), plain_wing().map(mark => mark.scaled(zoom))) < 1e-13
}

test "the distances between simple shapes are those known from geometry" {
  square = points([(1, 1), (-1, 1), (-1, -1), (1, -1)])
  oblong = points([(2, 1), (-2, 1), (-2, -1), (2, -1)])
  expect (distance(square, oblong) - (0.1).sqrt()).abs() < 1e-15

  // No turn brings a square's mirror image any closer to it.
  expect (distance(square, square.reversed()) - 1.0).abs() < 1e-15
}

test "no angle fits better than the one that's found" {
  var rng = random.new(each(0..5))
  a = shape_of(rephotographed(jittered(plain_wing(), 60.0, edit rng), edit rng))
  b = shape_of(plain_wing())
  var best_overlap = 0.0
  for step in 0..2000 {
    angle = tau * F64(step) / 2000.0
    var overlap = 0.0
    for i, p in a.points {
      overlap += (p.x * angle.cos() - p.y * angle.sin()) * b.points[i].x
      overlap += (p.x * angle.sin() + p.y * angle.cos()) * b.points[i].y
    }

    best_overlap = max(best_overlap, overlap)
  }

  expect 0.0 <= 1.0 - best_overlap * best_overlap - a.squared_distance(b) < 1e-5
}

test "marks on one spot have no shape" {
  expect Shape.of([]) is none
  expect Shape.of(List.filled(3, Point { x: each(0.0, 0.1, 1e300), y: 0.7 })) is none
}

// No turn of a square's mirror image fits the square better than another.
test "a shape that's nothing like the target fades out, however it was photographed" (seed: u32) {
  var rng = random.new(seed)
  square = [(0.0, 0.0), (1.0, 0.0), (1.0, 1.0), (0.0, 1.0)].map(((x, y)) => Point { x, y })
  mirrored = shape_of(rephotographed(square, edit rng)).mirrored()
  expect mirrored.sized_to(shape_of(square)).all(point => point.length() < 1e-9)
}

test "no wing is sized to further than 1 from the target, however badly it's marked" (seed: u32) {
  var rng = random.new(seed), total = 0.0
  target = shape_of(plain_wing())
  wing = shape_of(samples.nudged(plain_wing(), rng.below(19), 4000.0 * rng.normal()))
  for at, point in wing.sized_to(target) {
    total += point.minus(target.points[at]).squared_length()
  }

  expect total < 1.0 + 1e-12
}
