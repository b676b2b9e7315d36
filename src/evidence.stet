// Finds what the verdicts rest on, and does no more work for a pair than could show in the report.
//
// Holm's method takes most pairs that don't differ to a chance of 1, long before their shuffles are
// over. It only ever gives more for a higher count. So a pair that gets 1 from the counts so far
// gets 1 in the end, and it ranks after every pair that gets less, whose chances it then can't
// change.
part of verdicts

// `chance` is the pair's own, or else a lower one that Holm's method already takes to 1.
type Outcome { chance: Chance, gap: Text, junctions: List<Size> }

// Returns the chance for the judged districts together, and each pair's outcome. Labels are
// shuffled only among the colonies of the districts in question.
fn weigh(
  survey: Survey,
  averages: [Average],
  judged: [Size],
  pairs: [(Size, Size)],
  rules: Rules,
) -> (Chance, List<Outcome>) {
  plan = rules.plan
  least = if pairs.size == 1 {
    Chance { ways: 1, out_of: plan.shuffles + 1 }
  } else {
    together.chance(survey, judged, plan)
  }

  var findings = duels.run(survey, averages, pairs, rules)
  is_open = adjusted(findings.map(finding => finding.tally.least_chance(plan)), least)
    .map(chance => chance.ways < chance.out_of)

  // Stopping was only a guess, so a pair that still matters is shuffled to the end.
  unfinished = positions(pairs.size, at => is_open[at] and not findings[at].is_finished)
  finished = duels.run(survey, averages, unfinished.map(at => pairs[at]), Rules {
    plan,
    enough: plan.shuffles + 2,
  })

  for place, at in unfinished { findings[at] = finished[place] }

  findings.parallel_each((at, edit finding) => {
    if is_open[at] {
      survey.narrow([pairs[at].0, pairs[at].1], plan, edit finding.tally)
    }
  })

  var gaps = shown_gaps(survey, judged, pairs)
  close = positions(
    pairs.size,
    at => gaps[at] is none or (is_open[at] and not findings[at].tally.doubts.is_empty()),
  )
  settled = survey.each_exact(close.map(at => pairs[at]), (place, exact, counts) => {
    var tally = findings[close[place]].tally
    tally.settle(doubts => contrast.count_reaching(exact, counts, plan, doubts))
    if gaps[close[place]] is some(gap) { return (tally, gap) }
    colonies = positions(counts.sum(), _ => true)
    (tally, range.shown(contrast.gap(exact, colonies[..counts[0]], colonies[counts[0]..])))
  })

  for place, at in close {
    (findings[at].tally, gaps[at]) = (settled[place].0, settled[place].1)
  }

  outcomes = List.filled_by(pairs.size, at => Outcome {
    chance: findings[at].tally.least_chance(plan),
    gap: gaps[at] else panic("each gap that was in doubt was measured"),
    junctions: findings[at].junctions,
  })

  (if pairs.size == 1 { outcomes[0].chance } else { least }, outcomes)
}

fn positions(count: Size, test: fn(Size) -> Bool) -> List<Size> {
  List.filled_by(count, at => Size(at)).filter(test)
}

// Guesses at a count that Holm's method will take to 1. Shuffles score 1 on average, so a pair that
// scores less is all but sure to be reached by a quarter of them.
fn enough_ways(survey: Survey, pairs: [(Size, Size)], plan: Plan) -> Size {
  alike =
    parallel.map(pairs, ((a, b)) => survey.scatter([a, b]).observed().high < 1.0).count(it => it)
  if alike >= 4 { (plan.shuffles + 1).ceil_div(alike) } else { plan.shuffles + 2 }
}

// A gap is none if its four places are in doubt.
fn shown_gaps(survey: Survey, judged: [Size], pairs: [(Size, Size)]) -> List<Text?> {
  averages = parallel.filled_by(survey.study.districts.size, at => {
    if judged.has(at) { Matrix.of(survey.study, survey.study.districts[at]) } else { none }
  })

  parallel.map(pairs, ((a, b)) => (try averages[a]).gap(try averages[b]).shown())
}
