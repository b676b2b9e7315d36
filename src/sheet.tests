import random

fn check_round_trip(marks: [Point]) {
  var sheet = Sheet(marks.size)
  expect sheet.add(Names { wing: "1", colony: "a", district: "Hills" }, 2, marks)
    == (Shape.of(marks) is not none)
  shape = Shape.of(marks) else return
  var bundle = Bundle(marks.size)
  sheet.load(0, edit bundle, 5)
  bundle.unpack()
  for found in [sheet.shape(0), bundle.shape(5)] {
    for at, point in shape.points {
      expect found.points[at].x.bits() == point.x.bits()
      expect found.points[at].y.bits() == point.y.bits()
    }
  }
}

test "a packed shape is the plain one, to the last bit" (seed: u32) {
  var rng = random.new(seed)
  corner = rng.choice([0.0, -3.0, 0.5, 2e9, 1e17, 1e300]) else 0.0
  reach = rng.choice([1, 2, 3000, 32_768, 32_770, 100_000]) else 1
  check_round_trip(List.filled_by(rng.between(3, 20), _ => Point {
    x: corner + F64(rng.below(reach)),
    y: -F64(rng.below(reach)),
  }))
}

test "marks at the edge of what can be packed give the plain shape" {
  far = each(32_767.0, 32_768.0, -32_768.0, -32_769.0, 0.25, -0.0)
  check_round_trip([shape.origin, Point { x: far, y: 1.0 }, Point { x: 0.0, y: far }])
}

test "each row keeps its own spelling" {
  marks = [shape.origin, Point { x: 4.0, y: 0.0 }, Point { x: 0.0, y: 3.0 }]
  var sheet = Sheet(3)
  for at, colony in ["a", "a", "A"] {
    expect sheet.add(Names { wing: "é{at}", colony, district: "Hills" }, at, marks)
  }

  expect List.filled_by(3, row => "{sheet.name(row)} {sheet.wing(row).colony}")
    == ["é0 a", "é1 a", "é2 A"]
  expect sheet.origins.size == 2 and sheet.pixels.size == 9
}
