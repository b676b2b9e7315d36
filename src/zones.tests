import random
import ./samples { Site, any_study, sample_wings, study_of }

test "zones are in order of name, and only have the districts that still have a wing" {
  districts = [
    District { name: "Jinja", zone: "lake", colonies: [] },
    District { name: "Kabale", zone: "Plains", colonies: [0] },
    District { name: "Kibaale", zone: "Forest", colonies: [] },
    District { name: "Lira", zone: "PLAINS", colonies: [1, 2] },
    District { name: "Masaka", zone: "Lake", colonies: [3] },
  ]
  expect of(districts) == [
    Zone { name: "Forest", districts: [] },
    Zone { name: "lake", districts: [4] },
    Zone { name: "Plains", districts: [1, 3] },
  ]
  expect of([District { name: "Jinja", colonies: [0] }]) == []
}

fn whole_zone(study: Study) -> Zone {
  Zone { name: "All", districts: List.filled_by(study.districts.size, at => Size(at)) }
}

test "a zone's spread from every pair of wings is in the matrices' range, which is narrow" (
  seed: u32,
) {
  var rng = random.new(seed)
  study = any_study(edit rng)
  zone = whole_zone(study)
  found = matrices.spread(study, zone.districts)
  plain = exact(study, zone.districts).typical() else panic("there are two districts")
  expect found.low <= plain <= found.high and found.high - found.low < 1e-6
  expect zone.spread(study) == plain.to_fixed(4)
}

// A district of one wing is just that wing's shape.
test "a zone's spread is the root mean square of the distances, with any number of junctions" {
  var rng = random.new(1)
  marks = samples.jittered(List.filled(each(5, 41), samples.plain_wing()[0]), 300.0, edit rng)
  wings = sample_wings(["A", "B", "C"].map(name => Site { name, colonies: 1, wings: 1, marks }), 1)
  (study, a, b, c) = (study_of(wings), wings[0].shape, wings[1].shape, wings[2].shape)
  squares = a.squared_distance(b) + a.squared_distance(c) + b.squared_distance(c)
  expect whole_zone(study).spread(study) == (squares / 3.0).sqrt().to_fixed(4)
  expect Zone { name: "One", districts: [1] }.spread(study) is none
}

test "two zones' gap from every pair of wings is in the matrices' range, which is narrow" (
  seed: u32,
) {
  var rng = random.new(seed)
  study = any_study(edit rng)
  (all, cut) = (whole_zone(study).districts, rng.between(1, study.districts.size - 1))
  both = [Zone { name: "A", districts: all[cut..] }, Zone { name: "B", districts: all[..cut] }]
  means = both.map(zone => Matrix.mean(study, zone.districts))
  (found, plain) = (means[0].gap(means[1]), exact_gap(study, both[0], both[1]))
  expect found.low <= plain <= found.high and found.high - found.low < 1e-6
  expect gaps(both, study, [(0, 1)]) == [plain.to_fixed(4)]
}

test "zones with more wings than junctions get the same distances from large matrices" {
  var rng = random.new(1)
  marks = samples.jittered(List.filled(41, samples.plain_wing()[0]), 300.0, edit rng)
  site = Site { name: "", colonies: 2, marks }
  study = study_of(
    sample_wings(["A", "B"].flat_map(name => samples.zone_sites(name, 11, site, edit rng)), 1)
  )
  both = of(study.districts)
  expect matrices.is_worthwhile(study, both[0].wing_count(study))
  expect gaps(both, study, [(0, 1)]) == [exact_gap(study, both[0], both[1]).to_fixed(4)]
  expect both[0].spread(study)
    == exact(study, both[0].districts).typical().map(it => it.to_fixed(4))
}
