import random
import ./plain
import ./samples {
  Site, any_study, all_wings, nudged, plain_wing, sample_wings, study_of, zone_sites,
}
import ./sheet { Wing }

fn zone_verdicts_of(wings: [Wing], shuffles: Int = 999, seed: Int = 1) -> Verdicts? {
  study = study_of(wings)
  zones = zoning.of(study.districts)
  groups = zoning.groups(zones, junctions.district_groups(study))
  judge_zones(zones, study, groups, Plan { shuffles, seed })
}

fn judged_zones(wings: [Wing], shuffles: Int = 999, seed: Int = 1) -> Verdicts {
  zone_verdicts_of(wings, shuffles, seed) else panic("there are enough districts")
}

// Zone n has junction n shifted by `pixels`.
fn shifted_zones(district_counts: [Int], pixels: F64, seed: Int = 1) -> List<Wing> {
  var rng = random.new(seed), sites = List<Site>()
  for at, count in district_counts {
    site = Site { name: "", colonies: 2, wings: 1, marks: nudged(plain_wing()[..7], at, pixels) }
    sites.append(zone_sites("Z{at}-", count, site, edit rng))
  }

  sample_wings(sites, seed)
}

// Each colony becomes a district, and each district a zone.
fn check_one_level_up(study: Study, plan: Plan) {
  wings = all_wings(study).map(wing => Wing { ..wing, district: wing.colony, zone: wing.district })
  groups = junctions.district_groups(study)
  expected = judge(study.districts, samples.survey_of(study), groups, plan)
  expect zone_verdicts_of(wings, plan.shuffles, plan.seed) == expected
}

// Two districts of 5 colonies have 252 splits. With a fifth district they'd be too few for so many
// pairs, which is worded another way for zones.
test "zones that are shuffled get just what districts do" (seed: u32) {
  var rng = random.new(seed)
  study = any_study(edit rng)
  chosen = positions(
    study.districts.size,
    at => Level.districts.is_enough(study.districts[at].colonies.size),
  )
  if chosen.is_empty() { return }
  check_one_level_up(study.only(chosen.first_items(4)), Plan {
    shuffles: rng.between(19, 251),
    seed,
  })
}

test "shuffled zones get just what districts do with too many junctions for a matrix" {
  var rng = random.new(1)
  marks = samples.jittered(List.filled(41, plain_wing()[0]), 300.0, edit rng)
  site = Site { name: "A", colonies: 6, wings: 1, marks }
  wings = sample_wings([site, Site { ..site, name: "B", marks: nudged(marks, 1, 30.0) }], 1)
  check_one_level_up(study_of(wings), Plan { shuffles: 99, seed: 1 })
}

test "a pair that's shuffled gets the plain chance and junctions, even with four districts" (
  seed: u32,
) {
  var rng = random.new(seed)
  study = any_study(edit rng)
  groups = junctions.district_groups(study)
  plan = Plan { shuffles: rng.between(19, 69), seed }
  found = weigh_pairs(groups, [(0, 1)], plan)[0]
  (first, second) = plain.laid_out(groups[0], groups[1])
  expect found.chance == plain.chance(contrast.Contrast.of(first, second), plan)
  if found.chance.is_beyond_chance() {
    expect found.junctions == plain.differing(groups[0], groups[1], plan)
  }
}

test "a zone of three districts gets no verdict and sways no other, and a zone of four gets one" {
  expect zone_verdicts_of(shifted_zones([3, 9], 40.0)) is none

  wings = shifted_zones([4, 4, 3], 40.0)
  expect judged_zones(wings) == judged_zones(wings.filter(wing => wing.zone != "Z2-"))
  expect judged_zones(wings).comparisons.map(pair => (pair.chance, pair.junctions))
    == [(Chance { ways: 2, out_of: 70 }, [0, 1])]
}

test "measuring a district's colonies again adds no evidence, and no weight" {
  wings = shifted_zones([4, 5], 3.0, each(1..4))
  again = wings
    .filter(wing => wing.district <= "Z0-01")
    .map(wing => Wing { ..wing, colony: wing.colony + "b" })
  shuffles = each(99, 999)
  expect judged_zones(wings + again, shuffles) == judged_zones(wings, shuffles)
}

test "the seed plays no part once there are as many shuffles as splits" {
  wings = shifted_zones([4, 5], 0.0)
  split = judged_zones(wings, 126)
  expect split.has_every_split and split.overall.out_of == 126
  expect judged_zones(wings, each(126, 1_000_000_000), seed: 2) == split
  expect not judged_zones(wings, 125).has_every_split
  expect judged_zones(wings, 125, seed: 2) != judged_zones(wings, 125)
}

test "a small pair has its splits tried, while the rest are shuffled" {
  found = judged_zones(shifted_zones([4, 4, 12], 150.0), 1499)
  expect not found.has_every_split and found.overall == Chance { ways: 1, out_of: 1500 }
  expect found.comparisons.map(pair => (pair.chance.out_of, pair.verdict))
    == [(70, :differ), (1500, :differ), (1500, :differ)]
  expect found.comparisons[0].chance.ways == 2
}

test "a zone is told whether more districts or more shuffles would help" {
  verdicts = judged_zones(shifted_zones([4, 4, 4], 150.0)).comparisons.map(pair => pair.verdict)
  expect verdicts == [:needs_districts; 3]
  expect judged_zones(shifted_zones([9, 9, 9], 150.0), 39).comparisons[0].verdict == :needs_shuffles
}

// With 70 shuffles, about a third of all seeds would deal the true split too often for it to pass.
test "more shuffles can't help a pair that had every split" {
  expect shortages_of([(4, 4)], Plan { shuffles: 70, seed: each(0..20) }, :zones).is_empty()
}

test "zones that are far apart never get \"no clear difference\"" (seed: u32) {
  var rng = random.new(seed)
  counts = List.filled_by(rng.between(2, 4), _ => 4 + rng.below(2) * rng.below(4))
  found = judged_zones(shifted_zones(counts, 150.0), rng.between(19, 400), seed)
  expect found.comparisons.all(pair => pair.verdict != :no_clear_difference)
}
