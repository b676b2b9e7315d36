// Finds the typical wing, which every wing is laid over. It's made of medians, so that badly marked
// wings don't bend it, and it takes no notice of districts, so that it can't favor one.
import ./medians { median }
import ./shape { Bundle, Point, Shape }
import ./study { Study }

// Wings are so alike that the fit settles in two or three rounds, even from a bad first wing.
const rounds = 6

// The result lies level, and faces the way that most of the photographs do.
pub fn typical_shape(study: Study) -> Shape {
  require study.size() > 0

  var typical = study.shape(0).leveled()
  for _ in 0..rounds {
    target = Target.of(copy typical)

    // The medians of unrelated shapes may all fall on one spot, and then there's no better guess.
    typical = (Shape.of(median_overlay(study, target)) else break).leveled()
  }

  if 2 * mirrored_count(study, Target.of(typical)) > study.size() { typical = typical.mirrored() }
  if 2 * backward_count(study, typical) > study.size() {
    typical = typical.turned(Point { x: -1.0, y: 0.0 })
  }

  typical
}

// Returns the median position of each junction, with each wing's closer side laid over the target.
fn median_overlay(study: Study, target: Target) -> List<Point> {
  found = medians.over_wings(study, 2 * study.junction_count, (edit bundle, edit values) => {
    target.lay_upright(edit bundle, shape => {
      if fits_better_mirrored(shape, target.shape) { shape.mirrored() } else { shape }
    })

    for junction, strip in bundle.strips {
      values[2 * junction] = strip.x
      values[2 * junction + 1] = strip.y
    }
  })

  found.chunks(2).map(pair => Point { x: pair[0], y: pair[1] })
}

fn mirrored_count(study: Study, target: Target) -> Size {
  wings = study.collect<Size>((first, edit bundle, edit found) => {
    turns = bundle.best_turns(target.shape)
    for lane in 0..bundle.count {
      if target.is_surely_upright(turns.point(lane)) { continue }
      if fits_better_mirrored(bundle.shape(lane), target.shape) { found.push(first + lane) }
    }
  })

  wings.size
}

fn backward_count(study: Study, target: Shape) -> Size {
  counts = study.collect<Size>((_, edit bundle, edit found) => {
    turns = bundle.best_turns(target)
    found.push(turns.x[..bundle.count].count(x => x < 0.0))
  })

  counts.sum()
}

fn fits_better_mirrored(shape: Shape, target: Shape) -> Bool {
  shape.mirrored().squared_distance(target) < shape.squared_distance(target)
}

// A shape that wings are laid over. A wing whose best turn has a squared length over `sure_fit` is
// less than halfway to the target's mirror image, so flipping it can't bring it closer.
pub type Target { pub readonly shape: Shape, sure_fit: F64 }

pub fn Target.of(take shape: Shape) -> Target {
  rounding = 1e-9
  sure_fit = 1.0 - shape.mirrored().squared_distance(shape) / 4.0 + rounding
  Target { shape, sure_fit }
}

// `turn` is the wing's best turn.
pub fn Target.is_surely_upright(self, turn: Point) -> Bool { turn.squared_length() > @sure_fit }

// Lays wings over the target. Any that may be a mirror image is first replaced by `upright` of it.
pub fn Target.lay_upright(self, edit bundle: Bundle, upright: fn(Shape) -> Shape) {
  var turns = bundle.best_turns(@shape)
  for lane in 0..bundle.count {
    if @is_surely_upright(turns.point(lane)) { continue }
    shape = upright(bundle.shape(lane))
    bundle.set(lane, shape)
    turns.set(lane, shape.best_turn(@shape))
  }

  bundle.turn(turns)
}

// Returns the median position of each junction.
pub fn median_points(overlays: [List<Point>]) -> List<Point> {
  List.filled_by(overlays[0].size, junction => Point {
    x: median(overlays.map(overlay => overlay[junction].x)),
    y: median(overlays.map(overlay => overlay[junction].y)),
  })
}
