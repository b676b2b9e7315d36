import random
import ./plain
import ./report
import ./samples { Site, nudged, plain_wing, sample_wings, study_of }
import ./sheet { Wing }
import ./study { Study }

fn verdicts_of(wings: [Wing], shuffles: Int = 999) -> Verdicts? {
  study = study_of(wings)
  groups = junctions.district_groups(study)
  judge(study.districts, samples.survey_of(study), groups, Plan { shuffles, seed: 1 })
}

fn comparisons(wings: [Wing], shuffles: Int = 999) -> List<Comparison> {
  (verdicts_of(wings, shuffles) else panic("there are enough colonies")).comparisons
}

fn unusual(name: Str, colonies: Int, wings: Int = 2) -> Site {
  Site { name, colonies, wings, marks: nudged(plain_wing(), 3, 40.0) }
}

test "only the district that was made different differs" {
  sites = [Site { name: "A", colonies: 7 }, unusual("B", 6), Site { name: "C", colonies: 6 }]
  var alarms = 0
  for seed in 0..100 {
    found = comparisons(sample_wings(sites, seed))
    expect found.map(pair => (pair.first, pair.second)) == [(0, 1), (0, 2), (1, 2)]
    expect found[0].verdict == :differ and found[2].verdict == :differ
    alarms += Int(found[1].verdict != :no_clear_difference)
  }

  expect alarms <= 10  // Luck gives 5 on average.
}

test "four colonies get no verdict, however many wings they have, and five do" {
  lake = Site { name: "Lake", colonies: 5 }
  expect verdicts_of(sample_wings([lake, unusual("Hills", 4, wings: 40)], 1)) is none
  expect comparisons(sample_wings([lake, unusual("Hills", 5, wings: 1)], 1))[0].verdict == :differ
}

test "a district with no verdict doesn't sway the others" {
  sites = [Site { name: "A", colonies: 5 }, Site { name: "B", colonies: 5 }, unusual("C", 4)]
  expect verdicts_of(sample_wings(sites, 1)) == verdicts_of(sample_wings(sites[..2], 1))
}

test "measuring the same wings again adds no evidence" {
  wings =
    sample_wings([Site { name: "A", colonies: 5 }, Site { name: "B", colonies: 6 }], each(1..4))
  again =
    wings.filter(wing => wing.colony <= "A-02").map(wing => Wing { ..wing, name: wing.name + "b" })
  expect comparisons(wings + again)[0].chance == comparisons(wings)[0].chance
}

test "the order of the rows changes no verdict" {
  wings = sample_wings([Site { name: "A", colonies: 5 }, unusual("B", 5)], 1)
  expect verdicts_of(wings.reversed()) == verdicts_of(wings)
}

// The colonies really differ from each other, so shuffling single wings would cry wolf every time.
test "districts that are alike seldom differ" {
  set_time_limit(120s)
  marks = plain_wing()[..6]
  site = Site { name: "A", colonies: 6, wings: 3, marks, colony_scatter: 6.0 }
  sites: List<Site> = match each(1, 2, 3) {
    1 => [site, Site { ..site, name: "B" }]
    2 => ["A", "B", "C", "D"].map(name => Site { ..site, name, wings: 2 })
    // A small district's colonies are measured much less exactly.
    else => [
      Site { ..site, colonies: 5, wings: 1, colony_scatter: 1.0, wing_scatter: 6.0 },
      Site { ..site, name: "B", colonies: 15, wings: 4, colony_scatter: 1.0, wing_scatter: 6.0 },
    ]
  }

  var alarms = 0
  for seed in 0..100 {
    alarms += Int(comparisons(sample_wings(sites, seed), 159).any(pair => pair.verdict == :differ))
  }

  expect alarms <= 10
}

fn by_holm(ways: [Int], overall: Int) -> List<Int> {
  adjusted(ways.map(n => Chance { ways: n, out_of: 100 }), Chance { ways: overall, out_of: 100 })
    .map(chance => chance.ways)
}

test "Holm's method treats ties alike, and gives no chance below the overall one" {
  expect by_holm([4, 1, 3, 90], 1) == [9, 4, 9, 90]
  expect by_holm([60, 2, 2, 60], 1) == [100, 8, 8, 100]
  expect by_holm([1, 30], 7) == [7, 30]
}

test "Holm's method ranks chances that are out of different numbers" {
  (splits, shuffled) = (Chance { ways: 2, out_of: 70 }, Chance { ways: 3, out_of: 10_000 })
  (tie, high) = (Chance { ways: 6, out_of: 210 }, Chance { ways: 100, out_of: 126 })
  expect adjusted([splits, shuffled], Chance { ways: 6, out_of: 34_650 })
    == [splits, Chance { ways: 6, out_of: 10_000 }]
  expect adjusted([high, splits, tie, shuffled], Chance { ways: 1, out_of: 100 })
      .map(chance => report.decimal(chance))
    == ["0.7937", "0.0858", "0.0858", "0.0100"]
}

// The verdict on one of `open_pairs` pairs that each have this many colonies in both districts.
fn verdict_among(chance: Chance, colonies: Size, open_pairs: Size) -> Verdict {
  sizes = (colonies, colonies)
  plan = Plan { shuffles: chance.out_of - 1, seed: 1 }
  verdict_for(chance, shortages_of(List.filled(open_pairs, sizes), plan, :districts).get(sizes))
}

test "the bar is 1 in 20, and a pair that couldn't have passed it isn't called alike" {
  expect verdict_among(Chance { ways: 50, out_of: 1000 }, 5, 1) == :differ
  missed = Chance { ways: 51, out_of: 1000 }
  expect verdict_among(Chance { ways: 2550, out_of: 50_000 }, 5, 6) == :no_clear_difference
  expect verdict_among(missed, 5, 6) == :needs_shuffles
  expect verdict_among(missed, 5, 7) == :needs_colonies
  expect verdict_among(missed, 2000, 50) == :no_clear_difference
  expect verdict_among(missed, 20, 51) == :needs_shuffles
}

// Each district is far from all of the others, so no other split of a pair scores as high.
fn perfectly_split(colony_counts: [Int]) -> List<Wing> {
  marks = plain_wing()[..7]
  sites = List.filled_by(colony_counts.size, at => Site {
    name: "{at}",
    colonies: colony_counts[at],
    wings: 1,
    marks: nudged(marks, at, 150.0),
  })

  sample_wings(sites, 1)
}

// With every split tried once, each pair's chance would be 6 / 126, which is just under 1 in 20.
test "four districts of five colonies that are far apart need more shuffles, and then differ" {
  set_time_limit(120s)
  wings = perfectly_split([5, 5, 5, 5])
  expect comparisons(wings, 9999).map(pair => pair.verdict) == [:needs_shuffles; 6]
  expect comparisons(wings, 49_999).map(pair => pair.verdict) == [:differ; 6]
}

test "a perfect split never gets \"no clear difference\"" (seed: u32) {
  var rng = random.new(seed)
  counts = List.filled_by(rng.between(2, 5), _ => 5 + rng.below(2) * rng.below(3))
  study = study_of(perfectly_split(counts))
  groups = junctions.district_groups(study)
  plan = Plan { shuffles: rng.between(19, 30 * counts.size * (counts.size - 1)), seed }
  found = judge(study.districts, samples.survey_of(study), groups, plan)
    else panic("there are enough colonies")
  expect found.comparisons.all(pair => pair.verdict != :no_clear_difference)
}

// Measures every pair in full precision, and scores every shuffle.
fn check_against_plain(study: Study, plan: Plan) {
  (districts, distances) = (study.districts, survey.Distances.of(study))
  groups = junctions.district_groups(study)
  found = judge(districts, samples.survey_of(study), groups, plan) else return
  own = found.comparisons.map(pair => {
    (first, second) = plain.laid_out(groups[pair.first], groups[pair.second])
    plain.chance(contrast.Contrast.of(first, second), plan)
  })

  judged = found.judged.map(at => groups[at])
  expect found.overall
    == if own.size == 1 {
      own[0]
    } else {
      plain.overall_chance(
        junctions.laid_together(judged.flatten()),
        judged.map(colonies => colonies.size),
        plan,
      )
    }

  expect found.comparisons.map(pair => pair.chance) == adjusted(own, found.overall)
  for pair in found.comparisons {
    (a, b) = (districts[pair.first].colonies, districts[pair.second].colonies)
    expect pair.gap == contrast.gap(distances, a, b).to_fixed(4)
    if pair.verdict != :differ {
      expect pair.junctions.is_empty()
      continue
    }

    expect pair.junctions == plain.differing(groups[pair.first], groups[pair.second], plan)
  }
}

test "the verdicts are the plain ones" (seed: u32) {
  var rng = random.new(seed)
  check_against_plain(samples.any_study(edit rng), Plan { shuffles: rng.between(19, 300), seed })
}

// Six districts are alike, and two are a little different.
fn eight_districts(seed: Int) -> Study {
  marks = plain_wing()[2..6]
  sites = List.filled_by(8, at => Site {
    name: "{at}",
    colonies: 6 + at % 3,
    wings: 1,
    marks: nudged(marks, 1, if at < 6 { 0.0 } else { 25.0 }),
  })

  study_of(sample_wings(sites, seed))
}

test "the verdicts are the plain ones when pairs stop early" {
  set_time_limit(120s)
  (seed, shuffles) = (each(0..3), each(19, 1300))
  check_against_plain(eight_districts(seed), Plan { shuffles, seed })
}

test "the verdicts are the plain ones with too many junctions for a matrix, or colonies for a core" {
  set_time_limit(120s)
  (junction_count, colonies) = each((41, 6), (4, 140))
  var rng = random.new(1)
  marks = samples.jittered(List.filled(junction_count, plain_wing()[0]), 300.0, edit rng)
  site = Site { name: "A", colonies, wings: 1, marks }
  sites = [site, Site { ..site, name: "B", marks: nudged(marks, 1, each(0.0, 20.0)) }]
  check_against_plain(study_of(sample_wings(sites, 1)), Plan { shuffles: 99, seed: 1 })
}

// Returns each pair's chance, and the junctions of those that differ.
fn stopping_at(study: Study, enough: Size?) -> List<(Chance, List<Size>)> {
  groups = junctions.district_groups(study)
  judged = judged_among(groups, :districts)
  rules = Rules { plan: Plan { shuffles: 2500, seed: 1 }, enough }
  (_, outcomes) = weigh(samples.survey_of(study), groups, judged, pairs_of(judged), rules)
  outcomes.map(outcome => {
    found = outcome.evidence
    (found.chance, if found.chance.is_beyond_chance() { found.junctions } else { [] })
  })
}

test "a bad guess at when to stop changes nothing" {
  set_time_limit(120s)
  study = eight_districts(1)
  expect stopping_at(study, each(1, 3, 40)) == stopping_at(study, none)
}
