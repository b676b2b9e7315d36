import random
import ./shape { Point }
import ./samples { jittered, plain_wing, rephotographed, shape_of, study_of_shapes }

fn all_rows(wings: [List<Point>], first: Size = 0) -> List<List<F64>> {
  var rows = List.filled(wings.size - first, List<F64>())
  pairs = Pairs.of(study_of_shapes(wings.map(marks => shape_of(marks))))
  pairs.fill_rows(first, wings.size, edit rows)
  var totals = List.filled(wings.size.round_up(bundle_size), 0.0)
  for at, edit row in rows {
    expect row.size >= first + at
    row.truncate(first + at)
    for other, square in row { totals[other] += square }
  }

  expect pairs.totals(first, wings.size) == totals
  rows
}

// The scatter runs from exact copies, through both sides of `too_close`, to unrelated shapes.
fn wings(count: Size, junctions: Size, edit rng: random.Rng) -> List<List<Point>> {
  scatters = [0.0, 1e-6, 0.1, 0.3, 5.0, 1000.0]
  List.filled_by(count, i => jittered(plain_wing()[..junctions], scatters[i % 6], edit rng))
}

test "the vector code agrees with the plain distance, at every edge of a block" {
  var rng = random.new(1)
  marks = wings(each(1, 2, 15, 16, 17, 32, 35), each(3, 4, 19), edit rng)
  first = each(0, marks.size / 3, marks.size)
  rows = all_rows(marks, first)
  expect rows.size == marks.size - first

  shapes = marks.map(wing => shape_of(wing))
  for at, row in rows {
    for other, square in row {
      plain = shapes[first + at].squared_distance(shapes[other])
      expect (square.sqrt() - plain.sqrt()).abs() < 1e-11
    }
  }
}

test "moving, turning and enlarging each photograph changes no distance" (seed: u32) {
  var rng = random.new(seed)
  marks = wings(18, 19, edit rng)
  moved = all_rows(marks.map(wing => rephotographed(wing, edit rng)))
  for wing, row in all_rows(marks) {
    for other, square in row {
      expect (square.sqrt() - moved[wing][other].sqrt()).abs() < 1e-11
    }
  }
}
