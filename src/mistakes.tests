import random
import ./samples { Site, nudged, plain_wing, sample_wings, shape_of, study_of }
import ./sheet { Wing }

const hills = Site { name: "Hills", colonies: 10, wings: 4 }

// Every call is also checked against looking closely at each wing.
fn flags_of(wings: [Wing]) -> List<Flag> {
  study = study_of(wings)
  usual = typical.typical_shape(study)
  flags = find(study, usual, [])
  norm = Norm { typical: usual, scatter: plain_scatter(samples.all_shapes(study), usual) }
  expect norm.scatter == usual_scatter(study, Target.of(usual))
  every_wing = List.filled_by(study.size(), at => Size(at))
  expect flags
    == study.districts.flat_map(district => norm.district_flags(study, district, every_wing))

  flags
}

fn plain_scatter(shapes: [Shape], typical: Shape) -> List<F64> {
  upright = shapes.map(shape => {
    overlay = shape.laid_over(typical)
    if is_mirrored(overlay, typical) { overlay.mirrored().laid_over(typical) } else { overlay }
  })

  own = List.filled_by(typical.points.size, junction => {
    median(
      upright.map(overlay => overlay.points[junction].minus(typical.points[junction]).length())
    )
  })

  own.map(scatter => max(scatter, max(median(own), least_scatter)))
}

test "the quick search misses no flag, among odd shapes or junctions only just out of place" (
  seed: u32,
) {
  var rng = random.new(seed)
  var wings = sample_wings([Site { ..hills, colonies: 5, marks: plain_wing()[..5] }], seed)
  for edit wing in wings[..rng.below(wings.size)] {
    wing.shape = shape_of(
      if rng.chance(0.3) {
        samples.odd_marks(5, edit rng)
      } else {
        nudged(plain_wing()[..5], rng.below(5), 60.0 * rng.float())
      }
    )
  }

  _ = flags_of(wings)
}

test "well-marked wings are hardly ever flagged" {
  colonies = each(1, 3, 10)
  var flagged = 0
  for seed in 0..25 {
    flagged += flags_of(sample_wings([Site { ..hills, colonies }], seed)).size
  }

  expect flagged == 0
}

test "a lone wing, or identical ones, aren't out of place" {
  site = Site { ..hills, colonies: each(1, 4), wings: 1, colony_scatter: 0.0, wing_scatter: 0.0 }
  expect flags_of(sample_wings([site], 1)).is_empty()
}

test "a slip of the mouse is found, at any junction" {
  junction = each(0..19)
  var wings = sample_wings([hills], 1)
  wings[5].shape = shape_of(nudged(plain_wing(), junction, each(50.0, 400.0)))
  expect flags_of(wings) is [Flag { wing: 5, mistake: :stray(found, _) }] and found == junction
}

test "a coordinate with a digit too many is blamed on its own junction" {
  marks = plain_wing()[..8]
  var wings = sample_wings([Site { ..hills, marks }], 1)
  junction = each(0..8)
  wings[5].shape = shape_of(nudged(marks, junction, 9.0 * marks[junction].x))
  expect flags_of(wings) is [Flag { wing: 5, mistake: :stray(found, _) }] and found == junction
}

test "a wing's one mistake is the one that's named, however large it is" (seed: u32) {
  var rng = random.new(seed), marks = copy plain_wing()[..rng.between(5, 19)]
  site = Site { ..hills, colonies: 5, marks, colony_scatter: 1.0, wing_scatter: 1.0 }
  var wings = sample_wings([site], seed)
  (wing, junction) = (rng.below(wings.size), rng.below(marks.size))
  other = (junction + rng.between(1, marks.size - 1)) % marks.size
  is_swap = rng.chance(0.3)
  if is_swap {
    marks.swap(junction, other)
  } else {
    (pixels, angle) = (100.0 * (7.0 * rng.float()).exp(), 7.0 * rng.float())
    marks[junction] = marks[junction].plus(Point { x: angle.cos(), y: angle.sin() }.scaled(pixels))
  }

  wings[wing].shape = shape_of(marks)
  flag = flags_of(wings).first_where(each => each.wing == wing) else panic("it's flagged")
  if is_swap {
    expect flag.mistake == :swapped(min(junction, other), max(junction, other))
  } else {
    expect flag.mistake is :stray(found, _) and found == junction
  }
}

test "any two junctions that were marked in the wrong order are named" {
  first = each(0..18)
  second = each(first + 1..19)
  var wings = sample_wings([Site { ..hills, colonies: 3 }], 1)
  wings[0].shape = wings[0].shape.swapped(first, second)
  expect flags_of(wings) == [Flag { wing: 0, mistake: :swapped(first, second) }]
}

test "a swap that looks much like a mirror image is told from one" {
  marks = plain_wing()[..5]
  var wings = sample_wings([Site { ..hills, marks, colony_scatter: 1.0, wing_scatter: 1.0 }], 1)
  wings[0].shape = wings[0].shape.swapped(2, 4)
  wings[9].shape = wings[9].shape.mirrored()
  expect flags_of(wings)
    == [Flag { wing: 0, mistake: :swapped(2, 4) }, Flag { wing: 9, mistake: :mirrored }]
}

test "mirror images are found, and don't hide other mistakes, even if half are mirrored" {
  count = each(1, 20)
  var wings = sample_wings([hills, Site { name: "Lake", colonies: 1, wings: 1 }], 1)
  for edit wing in wings[..count] { wing.shape = wing.shape.mirrored() }
  wings[30].shape = wings[30].shape.swapped(0, 1)
  expect flags_of(wings)
    == List.filled_by(count, wing => Flag { wing, mistake: :mirrored })
      + [Flag { wing: 30, mistake: :swapped(0, 1) }]
}

test "sisters vouch for an unusual wing, but not for a wild one or a swap" {
  lake = Site { name: "Lake", colonies: 1, wings: 3, marks: nudged(plain_wing(), 4, 50.0) }
  expect flags_of(sample_wings([hills, lake], 1)).is_empty()
  expect flags_of(sample_wings([hills, Site { ..lake, wings: 2 }], 1)).size == 2

  var swapped = plain_wing()
  swapped.swap(0, 1)
  marks = each(swapped, nudged(plain_wing(), 4, 200.0))
  expect flags_of(sample_wings([hills, Site { ..lake, marks }], 1)).size == 3
}

test "sisters that are mirror images don't vouch for an unusual wing" {
  lake = Site { name: "Lake", colonies: 1, wings: 3, marks: nudged(plain_wing(), 4, 50.0) }
  var wings = sample_wings([hills, lake], 1)
  for edit wing in wings[41..] { wing.shape = wing.shape.mirrored() }
  expect flagged_among(wings) == [40, 41, 42]
}

// With this, the typical wing is the plain one, and a junction is usually 4 pixels from its spot.
const lowlands = Site { name: "Lowlands", colonies: 40, wings: 2 }

fn flagged_among(wings: [Wing]) -> List<Size> { flags_of(wings).map(flag => flag.wing) }

fn shifted(marks: [Point], junction: Size, pixels: F64, edit rng: random.Rng) -> List<Point> {
  var moved = copy marks
  angle = 7.0 * rng.float()
  moved[junction] = marks[junction].plus(Point { x: angle.cos(), y: angle.sin() }.scaled(pixels))
  moved
}

test "a shift that a district's bees share is no mistake, and hides none" (seed: u32) {
  var rng = random.new(seed), mistaken = List<Size>()
  junction = rng.below(19)
  marks = shifted(plain_wing(), junction, 50.0 * rng.float(), edit rng)
  site = Site { ..hills, colonies: rng.between(3, 6), wings: rng.between(1, 2), marks }
  var wings = sample_wings([site, lowlands], seed)
  for at in 0..site.colonies * site.wings {
    if at == 0 and rng.chance(0.5) {
      other = (junction + rng.between(1, 18)) % 19
      wings[at].shape = shape_of(shifted(marks, other, 60.0, edit rng))
      mistaken.push(at)
    } else if rng.chance(0.3) {
      wings[at].shape = wings[at].shape.mirrored()
      mistaken.push(at)
    }
  }

  expect flagged_among(wings) == mistaken
}

test "a district doesn't vouch with two colonies, or for a wild wing, a swap or a mirror image" {
  var swapped = plain_wing()
  swapped.swap(13, 15)
  (colonies, marks) = each(
    (2, nudged(plain_wing(), 4, 50.0)),
    (6, nudged(plain_wing(), 4, 120.0)),
    (6, swapped),
    (6, shape_of(plain_wing()).mirrored().times(Point { x: 1500.0, y: 0.0 })),
  )
  expect flags_of(sample_wings([Site { ..hills, colonies, marks, wings: 2 }, lowlands], 1)).size
    == 2 * colonies
}

test "each colony counts once in its district's typical wing" {
  unusual = Site { ..hills, name: "A", colonies: 3, wings: 1, marks: nudged(plain_wing(), 4, 50.0) }
  (sites, flagged) = each(
    ([unusual, Site { name: "B", colonies: 1, wings: 10 }], 0),
    ([Site { ..unusual, colonies: 2, wings: 2 }, Site { name: "B", colonies: 3, wings: 1 }], 4),
  )
  wings = sample_wings(sites, 1).map(wing => Wing { ..wing, district: "Hills" })
  expect flags_of(wings + sample_wings([lowlands], 2)).size == flagged
}

test "a district only ever takes flags away" (seed: u32) {
  var rng = random.new(seed)
  wings = samples.all_wings(samples.any_study(edit rng))
  alone = flags_of(wings.map(wing => Wing { ..wing, district: wing.colony }))
  expect flags_of(wings).all(flag => alone.has(flag))
}

// Any junctions will do, and squashing the wing brings them as close to a line as can be.
test "well-marked wings aren't flagged, wherever their junctions lie" (seed: u32) {
  var rng = random.new(seed)
  height = rng.choice([1.0, 0.1, 0.03, 0.01, 0.0]) else 1.0
  marks = List.filled_by(rng.between(3, 5), at => {
    Point { x: 300.0 * (F64(at) + rng.float() / 2.0), y: 400.0 * height * rng.float() }
  })

  // No mark is more than 5 pixels off in either direction, so none is a slip.
  var wings = sample_wings([Site { ..lowlands, marks }], seed)
  for edit wing in wings {
    wing.shape = shape_of(marks.map(mark => {
      mark.plus(Point { x: 10.0 * rng.float() - 5.0, y: 10.0 * rng.float() - 5.0 })
    }))
  }

  expect flags_of(wings).is_empty()
}

test "a real mirror image is still found, if its junctions are far enough from a line" {
  marks = [Point { x: 0.0, y: 0.0 }, Point { x: 400.0, y: 40.0 }, Point { x: 1000.0, y: 0.0 }]
  var wings = sample_wings([Site { ..lowlands, marks }], 1)
  wings[3].shape = wings[3].shape.mirrored()
  expect flags_of(wings) == [Flag { wing: 3, mistake: :mirrored }]
}
