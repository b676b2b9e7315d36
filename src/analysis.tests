// These tests run every stage together.
import random
import ./picture
import ./report
import ./samples {
  Site, jittered, nudged, plain_wing, rephotographed, sample_wings, shape_of, study_of,
}
import ./shape { Point }
import ./sheet { Wing }
import ./junctions

fn analyze(wings: [Wing], skip_flagged: Bool, shuffles: Int = 39) -> Analysis {
  Analysis.of(study_of(wings), Plan { shuffles, seed: 1 }, skip_flagged)
}

fn photographed_again(wings: [Wing], edit rng: random.Rng) -> List<Wing> {
  wings.map(wing => Wing { ..wing, shape: shape_of(rephotographed(wing.shape.points, edit rng)) })
}

test "moving, turning and enlarging the photographs leaves the report as it was" {
  seed = each(0..10)
  sites = [
    Site { name: "Hills", colonies: 6, marks: nudged(plain_wing(), 3, 15.0) },
    Site { name: "Lake", colonies: 6 },
  ]
  var rng = random.new(seed), wings = sample_wings(sites, seed)
  wings[0].shape = wings[0].shape.mirrored()
  wings[9].shape = shape_of(nudged(plain_wing(), 7, 80.0))
  moved = photographed_again(wings, edit rng)

  skip_flagged = each(false, true)
  expect report.text(analyze(moved, skip_flagged)) == report.text(analyze(wings, skip_flagged))
}

// Wings to mark on a tiny grid. They're dealt in turn to the colonies, the districts and any zones.
type OddSample {
  wings: Int,
  colonies: Int,
  districts: Int,
  zones: Int? = none,
  width: Int = 3,
  height: Int = 2,
}

fn odd_wings(sample: OddSample, edit rng: random.Rng) -> List<Wing> {
  junction_count = rng.between(3, 5)
  List.filled_by(sample.wings, at => Wing {
    name: "{at}",
    colony: "{at % sample.colonies}",
    district: "{at % sample.districts}",
    zone: sample.zones.map(count => "{at % count}"),
    line: at + 2,
    shape: shape_of(samples.odd_marks(junction_count, edit rng, sample.width, sample.height)),
  })
}

fn expect_finite_outputs(analysis: Analysis) {
  output = (report.text(analysis) + picture.svg(analysis)).lower_ascii()
  expect not output.contains("nan") and not output.contains("inf")
}

test "odd shapes still get a report and a picture" (seed: u32, skip_flagged: Bool) {
  var rng = random.new(seed)
  (count, width, height) = (rng.between(1, 16), rng.between(2, 3), rng.between(1, 2))
  wings = odd_wings(OddSample { wings: count, colonies: 12, districts: 2, width, height }, edit rng)
  expect_finite_outputs(analyze(wings, skip_flagged))
}

// Returns a district whose average markings are exactly the site's. Each marking error is made in
// four directions, and the colonies' own offsets add up to zero.
fn balanced(site: Site, edit rng: random.Rng) -> List<Wing> {
  (nothing, quarter_turn) = (site.marks.map(_ => shape.origin), Point { x: 0.0, y: 1.0 })
  offsets = List.filled_by(site.colonies, _ => jittered(nothing, site.colony_scatter, edit rng))
  center = junctions.average(offsets)
  var wings = List<Wing>()
  for colony, offset in offsets {
    own = List.filled_by(offset.size, at => offset[at].minus(center[at]))
    var errors = jittered(nothing, site.wing_scatter, edit rng)
    for wing in 0..4 {
      errors = errors.map(error => error.times(quarter_turn))
      marks = List.filled_by(own.size, at => site.marks[at].plus(own[at]).plus(errors[at]))
      wings.push(Wing {
        name: "{wing}",
        colony: "{site.name}-{colony}",
        district: site.name,
        line: wings.size + 2,
        shape: shape_of(rephotographed(marks, edit rng)),
      })
    }
  }

  wings
}

// A and B have the same bees. C's have one junction shifted, or else are mirror images, and may be
// most of the wings.
test "however exactly districts are marked, only their average markings count" (
  seed: u32,
  is_mirrored: Bool,
) {
  set_time_limit(120s)
  var rng = random.new(seed), wings = List<Wing>()
  junction = rng.below(19)
  other = if is_mirrored {
    plain_wing().map(mark => Point { x: -mark.x, y: mark.y })
  } else {
    nudged(plain_wing(), junction, 4.0)
  }

  for (name, marks, most) in [("A", plain_wing(), 12), ("B", plain_wing(), 12), ("C", other, 18)] {
    site = Site {
      name,
      marks,
      colonies: rng.between(8, most),
      colony_scatter: 0.2,
      wing_scatter: 25.0 * rng.float(),
    }

    wings.append(balanced(site, edit rng))
  }

  analysis = Analysis.of(study_of(wings), Plan { shuffles: 199, seed: 1 }, skip_flagged: false)
  pairs = (analysis.districts.verdicts else panic("there are enough colonies")).comparisons
  expect pairs[0].chance.ways == 200
  for pair in pairs[1..] {
    expect pair.verdict == :differ and (is_mirrored or pair.junctions == [junction])
  }
}

// A wing that's about as tall as it's long is nothing like its mirror image.
test "two districts are judged alike, even if most wings are nothing like theirs" {
  var rng = random.new(1)
  stretch = each(2.5, 3.5)
  tall = plain_wing().map(mark => Point { x: mark.x, y: stretch * mark.y })
  site = Site { name: "A", colonies: 8, marks: tall, colony_scatter: 0.2 }
  wings = balanced(site, edit rng)
    + balanced(Site { ..site, name: "B", wing_scatter: 25.0 }, edit rng)
    + balanced(
      Site {
        ..site,
        name: "C",
        colonies: 90,
        marks: tall.map(mark => Point { x: -mark.x, y: mark.y }),
      },
      edit rng,
    )
  found = analyze(wings, false).districts.verdicts else panic("there are enough colonies")
  expect found.comparisons[0].chance.ways == 40
}

// Among such shapes, rounding can decide which is the typical wing.
test "even odd shapes get the same verdicts, however they were photographed" (seed: u32) {
  var rng = random.new(seed)
  districts = rng.between(2, 3)
  wings =
    odd_wings(OddSample { wings: 6 * districts, colonies: 6 * districts, districts }, edit rng)
  moved = photographed_again(wings, edit rng)
  expect analyze(moved, false).districts.verdicts == analyze(wings, false).districts.verdicts
}

test "zones of odd shapes get a report, a picture and verdicts that no photograph changes" (
  seed: u32,
  skip_flagged: Bool,
) {
  var rng = random.new(seed)
  (count, zones) = (rng.between(7, 15), rng.between(2, 3))
  wings = odd_wings(OddSample { wings: count, colonies: count, districts: 12, zones }, edit rng)
  moved = photographed_again(wings, edit rng)
  expect analyze(moved, false, 99).zones?.verdicts == analyze(wings, false, 99).zones?.verdicts
  expect_finite_outputs(analyze(wings, skip_flagged, 99))
}
