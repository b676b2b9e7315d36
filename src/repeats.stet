// Finds wings that have the very same shape as an earlier one.
import parallel
import ./study { Study }

// Two wings, by their positions in the study. `original` is the first with this shape.
pub data Repeat { wing: Size, original: Size }

// Even one wing that's marked twice by hand comes out further apart than this, squared.
const same_shape = 1e-12

// A junction's squared length can't differ between two shapes by more than their distance does. So
// sorting by it puts repeats side by side, within this much: the root of `same_shape`, and
// rounding.
const reach: F32 = 1.2e-6

// `lengths` are the squared lengths of three of the wing's junctions.
type Print { wing: u32, lengths: [F32; 3] }

// Returns them in the order of their wings.
pub fn find(study: Study) -> List<Repeat> {
  require study.size() > 0

  // The junctions that are furthest out vary the most in their squared length.
  outermost =
    study.shape(0).points.sorted_indexes((a, b) => a.squared_length() > b.squared_length())
  var prints = study.collect<Print>((first, edit bundle, edit found) => {
    for lane in 0..bundle.count {
      var print = Print { wing: u32(first + lane), lengths: [0.0; 3] }
      for k in 0..3 {
        print.lengths[k] = F32(bundle.strips[outermost[k]].point(lane).squared_length())
      }

      found.push(print)
    }
  })

  parallel.sort_with(edit prints, (a, b) => a.lengths[0] < b.lengths[0])
  found = parallel.fold(
    prints.size,
    64,
    List<Repeat>(),
    (edit found, at) => {
      if original_of(study, prints, at) is some(original) {
        found.push(Repeat { wing: prints[at].wing, original })
      }
    },
    (edit found, take more) => found.append(more),
  )

  found.sorted_by(repeat => repeat.wing)
}

fn original_of(study: Study, prints: [Print], at: Size) -> Size? {
  own = prints[at]
  var original = own.wing, start = at
  while start > 0 and prints[start - 1].lengths[0] >= own.lengths[0] - reach { start -= 1 }
  for other in prints[start..] {
    if other.lengths[0] > own.lengths[0] + reach { break }
    if (other.lengths[1] - own.lengths[1]).abs() > reach or other.wing >= original { continue }
    if (other.lengths[2] - own.lengths[2]).abs() > reach { continue }
    if study.shape(own.wing).squared_distance(study.shape(other.wing)) < same_shape {
      original = other.wing
    }
  }

  if original < own.wing { original } else { none }
}
