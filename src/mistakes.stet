// Flags wings that were probably marked wrongly. A wing's colony or district can only let it off.
import parallel
import ./medians { median }
import ./repeats { Repeat }
import ./shape { Bundle, Lanes, Point, Shape, bundle_size }
import ./study { Colony, District, Study }
import ./typical { Target, median_points }

// A junction is out of place if it's this many times further from its typical spot than is usual.
// With normal scatter, that's at least four standard deviations.
const stray_ratio = 6.0

// Up to this ratio, a wing that's like its sisters, or like its district's typical wing, is taken
// to be right, and its bees unusual.
const max_let_off_ratio = 18.0

// A colony needs this many wings to let one off, and a district this many colonies.
const min_sisters = 3
const min_colonies = 3

// Nobody marks more exactly than this share of a wing's size, which is under a pixel.
const least_scatter = 0.0005

// Junctions are counted from 0.
pub type Mistake =
  | mirrored
  | swapped(Size, Size)
  | stray(junction: Size, ratio: F64)
  | repeats(wing: Size)

// `wing` is a position in the study's list.
pub data Flag { wing: Size, mistake: Mistake }

// `scatter` is how far each junction usually is from its spot on the typical wing.
type Norm { typical: Shape, scatter: List<F64> }

// Returns the flags in the order of their wings. A repeat can have a second flag for its shape.
pub fn find(study: Study, typical: Shape, repeats: [Repeat]) -> List<Flag> {
  norm = Norm { typical, scatter: usual_scatter(study, Target.of(typical)) }
  suspects = norm.suspects(study)
  misshapen = study.districts.flat_map(district => norm.district_flags(study, district, suspects))
  repeated = repeats.map(repeat => Flag { wing: repeat.wing, mistake: :repeats(repeat.original) })
  (misshapen + repeated).sorted_by(flag => flag.wing)
}

fn usual_scatter(study: Study, target: Target) -> List<F64> {
  typical = target.shape
  own = medians.over_wings(study, study.junction_count, (edit bundle, edit values) => {
    // Mirror images could be half of the wings, which would inflate even a median. Unlike
    // `Norm.upright`, this can't spare those that fit as they stand, since fitting is judged by the
    // very scatter that's being measured.
    target.lay_upright(edit bundle, shape => {
      overlay = shape.laid_over(typical)
      if is_mirrored(overlay, typical) { overlay.mirrored() } else { shape }
    })

    bundle.measure_offsets(typical, edit values)
  })

  // In a small sample, some junctions seem steadier than they are.
  floor = max(median(own), least_scatter)
  own.map(scatter => max(scatter, floor))
}

// Returns every wing that `is_flagged` could be true of, and a few more.
fn Norm.suspects(self, study: Study) -> List<Size> {
  study.collect<Size>((first, edit bundle, edit found) => {
    bundle.turn(bundle.best_turns(@typical))
    strays = @strays(bundle)
    for lane in 0..bundle.count {
      if strays[lane] > 0.0 { found.push(first + lane) }
    }
  })
}

// Counts each wing's junctions that are out of place, or very nearly.
simd fn Norm.strays(self, overlays: Bundle) -> Lanes {
  var counts = [0.0; bundle_size]
  for junction, strip in overlays.strips {
    spot = @typical.points[junction]
    limit = 0.999 * stray_ratio * @scatter[junction]
    for k in 0..bundle_size {
      counts[k] += if strip.point(k).minus(spot).squared_length() > limit * limit {
        1.0
      } else {
        0.0
      }
    }
  }

  counts
}

// `suspects` are in order, and may be from any district.
fn Norm.district_flags(self, study: Study, district: District, suspects: [Size]) -> List<Flag> {
  colonies = district.colonies.map(at => study.colonies[at])
  if colonies.all(colony => own_wings(colony, suspects).is_empty()) { return [] }
  district_wing = @district_wing(study, colonies)
  parallel
    .map(colonies, colony => @flags(study, colony, district_wing, own_wings(colony, suspects)))
    .flatten()
}

fn own_wings(colony: Colony, wings: [Size]) -> [Size] {
  first = wings.partition_point(wing => wing < colony.first_wing)
  end = wings.partition_point(wing => wing < colony.end_wing)
  wings[first..end]
}

// Returns a district's typical wing, in which each colony counts once, unless it has too few.
// Mirror images are flipped for this. Every colony takes part, even one with just a left wing and a
// right one, whose median would be like neither.
fn Norm.district_wing(self, study: Study, colonies: [Colony]) -> List<Point>? {
  if colonies.size < min_colonies { return none }
  median_points(parallel.map(colonies, colony => {
    median_points(@overlays(study, colony).map(overlay => @upright(overlay).points))
  }))
}

// Returns a colony's typical wing, unless it has too few. Here mirror images aren't flipped. With
// three or more wings, the median already passes over a minority of them. Where they're the
// majority, they're flagged themselves, and flipping them would let them vouch for their sisters.
fn colony_wing(sisters: [Shape]) -> List<Point>? {
  if sisters.size < min_sisters { return none }
  median_points(sisters.map(sister => sister.points))
}

fn Norm.overlays(self, study: Study, colony: Colony) -> List<Shape> {
  List.filled_by(colony.wing_count(), at => study.shape(colony.first_wing + at).laid_over(@typical))
}

// Flips a mirror image. A wing that fits as it stands is left alone, as it is by `is_flagged`.
fn Norm.upright(self, take overlay: Shape) -> Shape {
  is_flipped = not @fits(overlay, @typical.points) and is_mirrored(overlay, @typical)
  if is_flipped { overlay.mirrored().laid_over(@typical) } else { overlay }
}

// `suspects` are the colony's own.
fn Norm.flags(
  self,
  study: Study,
  colony: Colony,
  district_wing: List<Point>?,
  suspects: [Size],
) -> List<Flag> {
  if suspects.is_empty() { return [] }
  sisters = @overlays(study, colony)
  var home_wings = List<List<Point>>()
  if colony_wing(sisters) is some(points) { home_wings.push(points) }
  if district_wing is some(points) { home_wings.push(points) }
  suspects.filter_map(wing => {
    overlay = sisters[wing - colony.first_wing]
    if not @is_flagged(overlay, home_wings) { return none }
    Flag { wing, mistake: @likely_mistake(overlay) }
  })
}

// `home_wings` are the typical wings of its own colony and district, which can let it off.
fn Norm.is_flagged(self, overlay: Shape, home_wings: [List<Point>]) -> Bool {
  // A wing that fits is never flagged. If its junctions are nearly in line, even a good wing may
  // fit better once it's flipped.
  ratio = @furthest(overlay, @typical.points).1
  if ratio <= stray_ratio { return false }

  is_let_off = ratio <= max_let_off_ratio
    and home_wings.any(points => @fits(overlay, points))
    and @swap_or_mirror(overlay) is none
  not is_let_off
}

// Names the mistake of a wing that's flagged.
fn Norm.likely_mistake(self, overlay: Shape) -> Mistake {
  (junction, ratio) = @furthest(overlay, @typical.points)
  @swap_or_mirror(overlay) else @lone_stray(overlay) else :stray(junction, ratio)
}

// With few junctions, a swap can look much like a mirror image, so the closer of them is named.
fn Norm.swap_or_mirror(self, overlay: Shape) -> Mistake? {
  is_flipped = is_mirrored(overlay, @typical)
  (a, b) = overlay.best_swap(@typical)
  unswapped = overlay.swapped(a, b).laid_over(@typical)
  is_closer = unswapped.squared_distance(@typical) < overlay.mirrored().squared_distance(@typical)
  if @fits(unswapped, @typical.points) and (is_closer or not is_flipped) { return :swapped(a, b) }
  if is_flipped { :mirrored } else { none }
}

// A large slip drags the whole fit along, so that a well-marked junction may end up the furthest
// off. This finds the junction without which the others fit best. It returns none unless that's the
// only one out of place then.
fn Norm.lone_stray(self, overlay: Shape) -> Mistake? {
  // Any two junctions fit perfectly, so there's no telling which of three has slipped.
  if overlay.points.size <= 3 { return none }

  var ratios = List<F64>(), stray: Size = 0, least_misfit = F64.infinity()
  for junction in 0..overlay.points.size {
    fitted = overlay.fitted_without(junction, @typical) else continue
    offsets = List.filled_by(fitted.size, at => fitted[at].minus(@typical.points[at]))
    var misfit = 0.0
    for at, offset in offsets {
      if at != junction { misfit += offset.squared_length() }
    }

    if misfit < least_misfit {
      ratios = List.filled_by(offsets.size, at => offsets[at].length() / @scatter[at])
      (stray, least_misfit) = (junction, misfit)
    }
  }

  is_alone = ratios.count(ratio => ratio > stray_ratio) == 1 and ratios[stray] > stray_ratio
  if is_alone { :stray(stray, ratios[stray]) } else { none }
}

// A true mirror image fits far better once it's flipped, while a scrambled wing fits neither way.
fn is_mirrored(shape: Shape, typical: Shape) -> Bool {
  distance = shape.squared_distance(typical).sqrt()
  distance > stray_ratio * least_scatter
    and shape.mirrored().squared_distance(typical).sqrt() < distance / 3.0
}

fn Norm.fits(self, overlay: Shape, spots: [Point]) -> Bool {
  @furthest(overlay, spots).1 <= stray_ratio
}

// Returns the junction that's furthest from its spot, and how many times its usual scatter that is.
fn Norm.furthest(self, overlay: Shape, spots: [Point]) -> (Size, F64) {
  var furthest: (Size, F64) = (0, 0.0)
  for junction, point in overlay.points {
    ratio = point.minus(spots[junction]).length() / @scatter[junction]
    if ratio > furthest.1 { furthest = (junction, ratio) }
  }

  furthest
}
