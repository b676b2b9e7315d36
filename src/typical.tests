import random
import ./plain
import ./samples { jittered, plain_wing, rephotographed, shape_of, study_of_shapes }

// Every call is also checked against the plain version, to the last bit.
fn typical_of(shapes: [Shape]) -> Shape {
  typical = typical_shape(study_of_shapes(shapes))
  expect typical == plain.typical_shape(shapes)
  typical
}

fn sample(count: Size, edit rng: random.Rng) -> List<Shape> {
  List.filled_by(count, _ => shape_of(jittered(plain_wing(), 3.0, edit rng)))
}

fn largest_offset(a: Shape, b: Shape) -> F64 {
  List.filled_by(a.points.size, i => a.points[i].minus(b.points[i]).length()).max() else 0.0
}

test "the typical wing is the plain one for odd shapes, even more than a bundle of them" (
  seed: u32,
) {
  var rng = random.new(seed)
  junction_count = rng.between(3, 5)
  _ = typical_of(
    List.filled_by(rng.between(1, 40), _ => shape_of(samples.odd_marks(junction_count, edit rng)))
  )
}

test "scrambled and mirrored wings don't bend the typical one, even if they come first" {
  var rng = random.new(each(0..5)), scrambled = plain_wing()
  rng.shuffle(edit scrambled)
  mirrored = sample(14, edit rng).map(shape => shape.mirrored())
  bad: List<Shape> = if each(true, false) { [shape_of(scrambled)] + mirrored } else { mirrored }
  typical = typical_of(bad + sample(17, edit rng))
  expect typical.squared_distance(shape_of(plain_wing())).sqrt() < 0.005
}

test "the typical wing lies level, and faces as the photographs do" {
  var rng = random.new(1)
  turn = Point { x: each(0.8, -0.8), y: 0.6 }
  typical = typical_of(sample(5, edit rng).map(shape => shape.turned(turn)))
  expect (typical.points[18].x > 0.4) == (turn.x > 0.0) and typical.points[18].y.abs() < 0.1
}

fn check_turned_photographs(seed: u32) {
  var rng = random.new(seed)
  shapes = sample(5, edit rng)
  moved = shapes.map(shape => shape_of(rephotographed(shape.points, edit rng)))

  // These wings are tiny beside their distance from the origin, so moving them rounds their marks.
  var rounding = 1e-15
  for at, shape in shapes {
    rounding = max(rounding, shape.squared_distance(moved[at]).sqrt())
  }

  expect rounding < 1e-11

  typical = typical_of(shapes)
  expect largest_offset(typical_of(moved).laid_over(typical), typical) < rounding
}

test "turning the photographs doesn't change the typical wing's shape" (seed: u32) {
  check_turned_photographs(seed)
}

test "the typical wing keeps its shape when turning rounds the marks by over 1e-12" {
  check_turned_photographs(1299863082)
}
