// Finds what the verdicts rest on, and does no more work for a pair than could show in the report.
//
// Holm's method takes most pairs that don't differ to a chance of 1, long before their shuffles are
// over. `holm.stopping_changes_nothing` is why the rest of their shuffles can be left out.
part of verdicts

// `tally` is what was counted of the pair's own shuffles.
type Outcome { evidence: Evidence, tally: Tally }

// `full` has a count of ways for each pair, which its tally doesn't rule out.
spec fn are_possible(full: [Int], outcomes: [Outcome], plan: Plan) -> Bool {
  full.size == outcomes.size and every at, outcome in outcomes {
    if outcome.tally.is_complete(plan) {
      full[at] == outcome.tally.sure + 1
    } else {
      full[at] >= outcome.tally.sure + 1
    }
  }
}

spec fn least_ways(findings: [Finding]) -> [Int] { findings.map(finding => finding.tally.sure + 1) }

// Returns the chance for the judged districts together, and each pair's outcome. Labels are
// shuffled only among the colonies of the districts in question.
fn weigh(
  survey: Survey,
  groups: [Group],
  judged: [Size],
  pairs: [(Size, Size)],
  rules: Rules,
) -> (Chance, List<Outcome>) {
  claim result.0.is_of(rules.plan) and result.1.size == pairs.size
  claim every outcome in result.1 {
    outcome.evidence.chance.is_of(rules.plan) and outcome.evidence.chance.ways >= result.0.ways
  }

  // A chance under 1 rests on every shuffle, with no doubt left.
  claim every outcome in result.1 {
    outcome.evidence.chance.ways == outcome.evidence.chance.out_of
      or outcome.tally.is_complete(rules.plan)
  }

  // However the shuffles that were left out would have scored, the chances would be the same.
  claim every full: List<Int> {
    if are_possible(full, result.1, rules.plan) {
      every at, outcome in result.1 {
        outcome.evidence.chance.ways == holm.shown(full, full[at], result.0)
      }
    }
  }

  plan = rules.plan
  least = if pairs.size == 1 {
    Chance { ways: 1, out_of: plan.shuffles + 1 }
  } else {
    (colonies, counts) = laid_together(groups, judged)
    together.chance(colonies, counts, plan)
  }

  var findings = duels.run(groups, pairs, rules)
  is_open = chances_of(findings, least, plan).map(chance => chance.ways < chance.out_of)
  spec stopped = findings

  finish(groups, pairs, is_open, plan, edit findings)
  settle(groups, pairs, is_open, plan, edit findings)
  overall = if pairs.size == 1 { findings[0].tally.least_chance(plan) } else { least }
  chances = chances_of(findings, overall, plan)
  prove every at, finding in findings {
    if is_open[at] {
      finding.tally.is_complete(plan)
    } else {
      finding.tally.sure >= stopped[at].tally.sure
    }
  }

  prove every at in 0..pairs.size { is_open[at] or chances[at].ways == overall.out_of } by {
    if not is_open[at] {
      holm.stays_at_one(least_ways(stopped), least_ways(findings), at, least)
    }
  }

  gaps = shown_gaps(survey, judged, pairs)
  outcomes = List.filled_by(pairs.size, at => Outcome {
    evidence: Evidence { chance: chances[at], gap: gaps[at], junctions: findings[at].junctions },
    tally: findings[at].tally,
  })

  prove every full: List<Int> {
    if are_possible(full, outcomes, plan) {
      every at, outcome in outcomes {
        outcome.evidence.chance.ways == holm.shown(full, full[at], overall)
      }
    }
  } by {
    holm.stopping_changes_nothing(least_ways(findings), full, overall)
  }

  (overall, outcomes)
}

// Returns the members of the `judged` groups, a group at a time, and how many each has.
fn laid_together(groups: [Group], judged: [Size]) -> (List<Average>, List<Size>) {
  members = judged.flat_map(at => groups[at])
  (junctions.laid_together(members), judged.map(at => groups[at].size))
}

// Returns the chances that the counts so far give, allowing for the number of pairs.
fn chances_of(findings: [Finding], overall: Chance, plan: Plan) -> List<Chance> {
  proved require overall.is_of(plan)
    and every finding in findings { finding.tally.end <= plan.shuffles }
  claim result.size == findings.size
  claim every at, own in least_ways(findings) {
    result[at].is_of(plan) and result[at].ways == holm.shown(least_ways(findings), own, overall)
  }

  own = findings.map(finding => finding.tally.least_chance(plan))
  prove own.map(chance => chance.ways) == least_ways(findings)
  adjusted(own, overall)
}

// Stopping was only a guess, so a pair that still matters is shuffled to the end.
fn finish(
  groups: [Group],
  pairs: [(Size, Size)],
  is_open: [Bool],
  plan: Plan,
  edit findings: [Finding],
) {
  require is_open.size == pairs.size, findings.size == pairs.size
  proved require every finding in findings { finding.is_of(plan) }
  claim every at, finding in findings {
    finding.is_of(plan)
      and if is_open[at] { finding.is_finished } else { finding == (old findings)[at] }
  }

  unfinished = positions(pairs.size, at => is_open[at] and not findings[at].is_finished)
  finished = duels.run(groups, unfinished.map(at => pairs[at]), Rules { plan })

  for place, at in unfinished {
    invariant every each, finding in findings {
      finding.is_of(plan)
        and if unfinished[..place].has(each) {
          finding.is_finished
        } else {
          finding == (old findings)[each]
        }
    }

    findings[at] = finished[place]
  }
}

spec fn are_closer(findings: [Finding], before: [Finding]) -> Bool {
  findings.size == before.size
    and every at, finding in findings { finding.tally.is_closer_than(before[at].tally) }
}

// Scores in full precision each doubt that could show.
fn settle(
  groups: [Group],
  pairs: [(Size, Size)],
  is_open: [Bool],
  plan: Plan,
  edit findings: [Finding],
) {
  require is_open.size == pairs.size, findings.size == pairs.size
  claim are_closer(findings, old findings)
  claim every at, finding in findings {
    if is_open[at] { finding.tally.doubts.is_empty() }
  }

  findings.parallel_each((at, edit finding) => {
    if is_open[at] {
      finding.tally.settle(doubts => {
        duels.contrast_of(groups, pairs[at]).count_reaching(plan, doubts)
      })
    }
  })
}

fn exact_gap(exact: Distances, counts: [Size]) -> Text {
  colonies = positions(counts.sum(), _ => true)
  range.shown(contrast.gap(exact, colonies[..counts[0]], colonies[counts[0]..]))
}

fn positions(count: Size, test: fn(Size) -> Bool) -> List<Size> {
  claim every at: Size { result.has(at) == (at < count and test(at)) }

  List.filled_by(count, at => Size(at)).filter(test)
}

// Guesses at a count that Holm's method will take to 1. Shuffles score 1 on average, so a pair that
// scores less is all but sure to be reached by a quarter of them. Returns none if too few pairs
// are alike for that to be enough.
fn enough_ways(groups: [Group], pairs: [(Size, Size)], plan: Plan) -> Size? {
  alike =
    parallel.map(pairs, pair => duels.contrast_of(groups, pair).observed() < 1.0).count(it => it)
  if alike >= 4 { (plan.shuffles + 1).ceil_div(alike) } else { none }
}

// A gap is measured in full precision if its four places are in doubt.
fn shown_gaps(survey: Survey, judged: [Size], pairs: [(Size, Size)]) -> List<Text> {
  averages = parallel.filled_by(survey.study.districts.size, at => {
    if judged.has(at) { Matrix.of(survey.study, survey.study.districts[at]) } else { none }
  })

  var gaps = parallel.map(pairs, ((a, b)) => (try averages[a]).gap(try averages[b]).shown())
  close = positions(pairs.size, at => gaps[at] is none)
  measured = survey.each_exact(close.map(at => pairs[at]), exact_gap)
  for place, at in close { gaps[at] = measured[place] }
  gaps.map(gap => gap else panic("each gap that was in doubt was measured"))
}
