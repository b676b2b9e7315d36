// Made-up wings for the tests of every module.
import random
import ./shape { Point, Shape }
import ./sheet { Sheet, Wing }
import ./study { Study }
import ./survey { Survey }
import ./typical { typical_shape }

// Nineteen junctions, in pixels, laid out roughly as on a honey bee's forewing.
const junctions = [
  (1010, 335),
  (945, 340),
  (880, 195),
  (815, 290),
  (850, 480),
  (700, 180),
  (600, 115),
  (590, 170),
  (530, 235),
  (450, 190),
  (445, 300),
  (455, 400),
  (470, 450),
  (130, 260),
  (140, 345),
  (115, 300),
  (250, 185),
  (990, 200),
  (1330, 165),
]

pub fn plain_wing() -> List<Point> { junctions.map(((x, y)) => Point { x: F64(x), y: F64(y) }) }

// Moves each mark at random, by about this many pixels.
pub fn jittered(marks: [Point], pixels: F64, edit rng: random.Rng) -> List<Point> {
  marks.map(mark => Point { x: mark.x + pixels * rng.normal(), y: mark.y + pixels * rng.normal() })
}

// Moves one mark to the right.
pub fn nudged(marks: [Point], junction: Size, pixels: F64) -> List<Point> {
  var moved = copy marks
  moved[junction].x += pixels
  moved
}

// Returns the marks as another photograph would have them: turned, resized and moved at random.
pub fn rephotographed(marks: [Point], edit rng: random.Rng) -> List<Point> {
  angle = 7.0 * rng.float()
  zoom = (10.0 * rng.float() - 5.0).exp()
  (left, top) = (3000.0 * zoom * rng.normal(), 3000.0 * zoom * rng.normal())
  marks.map(mark => Point {
    x: left + zoom * (mark.x * angle.cos() - mark.y * angle.sin()),
    y: top + zoom * (mark.x * angle.sin() + mark.y * angle.cos()),
  })
}

pub fn shape_of(marks: [Point]) -> Shape { Shape.of(marks) else panic("the marks are apart") }

// Marks on a tiny grid give exact ties, straight lines, symmetric shapes and junctions that
// coincide.
pub fn odd_marks(
  junction_count: Size,
  edit rng: random.Rng,
  width: Int = 3,
  height: Int = 2,
) -> List<Point> {
  loop {
    marks = List.filled_by(junction_count, _ => Point {
      x: F64(rng.below(width)),
      y: F64(rng.below(height)),
    })

    if Shape.of(marks) is not none { return marks }
  }
}

// A district to sample. Colonies scatter around its marks, and wings around their colony's.
pub data Site {
  name: Text,
  zone: Text? = none,
  colonies: Int,
  wings: Int = 2,
  marks: List<Point> = plain_wing(),
  colony_scatter: F64 = 3.0,
  wing_scatter: F64 = 2.0,
}

pub fn sample_wings(sites: [Site], seed: Int) -> List<Wing> {
  var rng = random.new(seed), wings = List<Wing>()
  for site in sites {
    for colony in 0..site.colonies {
      family = jittered(site.marks, site.colony_scatter, edit rng)
      for wing in 0..site.wings {
        wings.push(Wing {
          name: wing.zero_pad(2),
          colony: "{site.name}-{colony.zero_pad(2)}",
          district: site.name,
          zone: site.zone,
          line: wings.size + 2,
          shape: shape_of(rephotographed(jittered(family, site.wing_scatter, edit rng), edit rng)),
        })
      }
    }
  }

  wings
}

// Returns the districts of a zone, each of which is like `site` but for a little local variation.
pub fn zone_sites(zone: Str, districts: Int, site: Site, edit rng: random.Rng) -> List<Site> {
  List.filled_by(districts, at => {
    Site {
      ..site,
      name: "{zone}{at.zero_pad(2)}",
      zone,
      marks: jittered(site.marks, 1.0, edit rng),
    }
  })
}

pub fn study_of(wings: [Wing]) -> Study {
  Study.of([Sheet.of(wings)]) else panic("the names don't clash")
}

// The wings are in one colony, in this order.
pub fn study_of_shapes(shapes: [Shape]) -> Study {
  study_of(List.filled_by(shapes.size, at => Wing {
    name: at.zero_pad(4),
    colony: "a",
    district: "Hills",
    line: at + 2,
    shape: shapes[at],
  }))
}

pub fn survey_of(study: Study) -> Survey { Survey.of(study, typical_shape(study)) }

pub fn all_wings(study: Study) -> List<Wing> { List.filled_by(study.size(), at => study.wing(at)) }

// A small study that may have strong, weak or no differences, mistakes, exact ties, wings that are
// nearly or quite identical, or shapes that have nothing in common.
pub fn any_study(edit rng: random.Rng) -> Study {
  marks = plain_wing()[..rng.between(3, 6)]
  scatter = rng.choice([3.0, 3.0, 3.0, 100.0, 1e-2, 1e-4, 0.0]) else 3.0
  most_wings = rng.choice([2, 2, 5]) else 2
  sites = List.filled_by(rng.between(2, 5), at => Site {
    name: "{at}",
    colonies: rng.between(4, 8),
    wings: most_wings - rng.below(2),
    marks: nudged(marks, at % 3, (rng.choice([0.0, 0.0, 2.0, 5.0]) else 0.0) * scatter),
    colony_scatter: scatter,
    wing_scatter: scatter,
  })

  var wings = sample_wings(sites, rng.below(1 << 30))
  oddness = rng.choice([0.0, 0.0, 0.1, 1.0]) else 0.0
  for edit wing in wings {
    if rng.chance(oddness) { wing.shape = shape_of(odd_marks(marks.size, edit rng)) }
  }

  study_of(wings)
}

pub fn as_csv(wings: [Wing]) -> Text {
  var text = "wing,colony,district"
  for number in 1..=wings[0].shape.points.size { text.add(",x{number},y{number}") }
  for wing in wings {
    text.add("\n{wing.name},{wing.colony},{wing.district}")
    for point in wing.shape.points { text.add(",{point.x},{point.y}") }
  }

  text
}

pub fn all_shapes(study: Study) -> List<Shape> {
  List.filled_by(study.size(), at => study.shape(at))
}
