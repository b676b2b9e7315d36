// Flags wings that were probably marked wrongly. Districts play no part in it.
import parallel
import ./medians { median }
import ./shape { Point, Shape }
import ./study { Colony, Study }
import ./survey { Repeat }
import ./typical { median_points }

// A junction is out of place if it's this many times further from its typical spot than is usual.
// With normal scatter, that's at least four standard deviations.
const stray_ratio = 6.0

// Up to this ratio, a wing that's like its sisters is taken to be right, and its colony unusual.
const family_ratio = 18.0
const min_sisters = 3

// Nobody marks more exactly than this share of a wing's size, which is under a pixel.
const least_scatter = 0.0005

// Junctions are counted from 0.
pub type Mistake =
  | mirrored
  | swapped(Size, Size)
  | stray(junction: Size, ratio: F64)
  | repeats(wing: Size)

// `wing` is a position in the study's list.
pub data Flag { wing: Size, mistake: Mistake }

// `scatter` is how far each junction usually is from its spot on the typical wing.
type Norm { typical: Shape, scatter: List<F64> }

// Returns the flags in the order of their wings. A repeat can have a second flag for its shape.
pub fn find(study: Study, typical: Shape, repeats: [Repeat]) -> List<Flag> {
  overlays = parallel.filled_by(study.size(), wing => study.shape(wing).laid_over(typical))
  norm = Norm { typical, scatter: usual_scatter(overlays, typical) }
  misshapen =
    parallel.map(study.colonies, colony => norm.flags(colony, overlays)).flat_map(flags => flags)
  repeated = repeats.map(repeat => Flag { wing: repeat.wing, mistake: :repeats(repeat.original) })
  (misshapen + repeated).sorted_by(flag => flag.wing)
}

fn usual_scatter(overlays: [Shape], typical: Shape) -> List<F64> {
  // Mirror images could be half of the wings, which would inflate even a median.
  upright = overlays.map(overlay => {
    if is_mirrored(overlay, typical) { overlay.mirrored().laid_over(typical) } else { overlay }
  })

  own = List.filled_by(typical.points.size, junction => {
    median(
      upright.map(overlay => overlay.points[junction].minus(typical.points[junction]).length())
    )
  })

  // In a small sample, some junctions seem steadier than they are.
  floor = max(median(own), least_scatter)
  own.map(scatter => max(scatter, floor))
}

fn Norm.flags(self, colony: Colony, overlays: [Shape]) -> List<Flag> {
  sisters = overlays[colony.first_wing..colony.end_wing]
  family: List<Point>? = if sisters.size >= min_sisters { median_points(sisters) } else { none }
  var flags = List<Flag>()
  for at, overlay in sisters {
    if @mistake(overlay, family) is some(mistake) {
      flags.push(Flag { wing: colony.first_wing + at, mistake })
    }
  }

  flags
}

fn Norm.mistake(self, overlay: Shape, family: List<Point>?) -> Mistake? {
  if is_mirrored(overlay, @typical) { return :mirrored }

  (junction, ratio) = @furthest(overlay, @typical.points)
  if ratio <= stray_ratio { return none }

  for other in 0..overlay.points.size {
    if @fits(overlay.swapped(junction, other).laid_over(@typical), @typical.points) {
      return :swapped(min(junction, other), max(junction, other))
    }
  }

  if family is some(points) and ratio <= family_ratio and @fits(overlay, points) { return none }
  :stray(junction, ratio)
}

// A true mirror image fits far better once it's flipped, while a scrambled wing fits neither way.
fn is_mirrored(shape: Shape, typical: Shape) -> Bool {
  distance = shape.squared_distance(typical).sqrt()
  distance > stray_ratio * least_scatter
    and shape.mirrored().squared_distance(typical).sqrt() < distance / 3.0
}

fn Norm.fits(self, overlay: Shape, spots: [Point]) -> Bool {
  @furthest(overlay, spots).1 <= stray_ratio
}

// Returns the junction that's furthest from its spot, and how many times its usual scatter that is.
fn Norm.furthest(self, overlay: Shape, spots: [Point]) -> (Size, F64) {
  var furthest: (Size, F64) = (0, 0.0)
  for junction, point in overlay.points {
    ratio = point.minus(spots[junction]).length() / @scatter[junction]
    if ratio > furthest.1 { furthest = (junction, ratio) }
  }

  furthest
}
