// These tests run every stage together.
import random
import ./picture
import ./report
import ./samples { Site, nudged, plain_wing, rephotographed, sample_wings, shape_of, study_of }
import ./shape { Point }
import ./sheet { Wing }

fn analyze(wings: [Wing], skip_flagged: Bool) -> Analysis {
  Analysis.of(study_of(wings), Plan { shuffles: 39, seed: 1 }, skip_flagged)
}

test "moving, turning and enlarging the photographs leaves the report as it was" {
  seed = each(0..10)
  sites = [
    Site { name: "Hills", colonies: 6, marks: nudged(plain_wing(), 3, 15.0) },
    Site { name: "Lake", colonies: 6 },
  ]
  var rng = random.new(seed), wings = sample_wings(sites, seed)
  wings[0].shape = wings[0].shape.mirrored()
  wings[9].shape = shape_of(nudged(plain_wing(), 7, 80.0))
  moved =
    wings.map(wing => Wing { ..wing, shape: shape_of(rephotographed(wing.shape.points, edit rng)) })

  skip_flagged = each(false, true)
  expect report.text(analyze(moved, skip_flagged)) == report.text(analyze(wings, skip_flagged))
}

// Marks on a tiny grid give exact ties, straight lines, symmetric shapes and junctions that
// coincide.
test "odd shapes still get a report and a picture" (seed: u32, skip_flagged: Bool) {
  var rng = random.new(seed), wings = List<Wing>()
  (junction_count, width, height) = (rng.between(3, 5), rng.between(2, 3), rng.between(1, 2))
  for at in 0..rng.between(1, 16) {
    marks = List.filled_by(junction_count, _ => Point {
      x: F64(rng.below(width)),
      y: F64(rng.below(height)),
    })

    shape = Shape.of(marks) else continue
    wings.push(Wing {
      name: "{at}",
      colony: "{at % 12}",
      district: "{at % 2}",
      line: at + 2,
      shape,
    })
  }

  if wings.is_empty() { return }
  analysis = analyze(wings, skip_flagged)
  output = (report.text(analysis) + picture.svg(analysis)).lower_ascii()
  expect not output.contains("nan") and not output.contains("inf")
}
