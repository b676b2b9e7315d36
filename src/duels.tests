import random
import ./plain
import ./samples { Site, any_study, plain_wing, sample_wings, study_of }
import ./shuffles
import ./study { Study }

// Puts the bars right at a shuffle's own scores, where a bound that's too tight would miscall it.
fn check_calls(study: Study, plan: Plan) {
  groups = junctions.district_groups(study)
  whole = contrast_of(groups, (0, 1))
  labels = shuffles.true_labels(whole.counts)
  own = junctions_of(groups, (0, 1))
  scores = plain.scores(whole, plan)
  highest = plain.each_score(labels, plan, batch => own.scores(batch))

  var duel = Duel.of(groups, (0, 1), 0)
  duel.questions.truncate(1)
  for shuffle in 0..4 {
    for at, bar in plain.bars_at(scores[shuffle]) {
      junction_bar = plain.bars_at(highest[shuffle])[at]
      (duel.bar, duel.questions[0].bar) = (bar, junction_bar)
      duel.find_quiet_lengths()
      tallies = play([duel], labels.map(label => u16(label)), 0, plan)[0]
      plain.check_tally(tallies[0], scores, bar)
      plain.check_tally(tallies[1], highest, junction_bar)
    }
  }
}

test "no shuffle is miscalled, for the pair or for a junction" (seed: u32) {
  set_time_limit(120s)
  var rng = random.new(seed)
  check_calls(any_study(edit rng), Plan { shuffles: 32, seed })
}

test "no shuffle is miscalled among many colonies that hardly vary" {
  set_time_limit(120s)
  seed = each(0..4)
  site = Site {
    name: "A",
    colonies: 40,
    wings: 1,
    marks: plain_wing()[..5],
    colony_scatter: 0.2,
    wing_scatter: 0.2,
  }

  study = study_of(sample_wings([site, Site { ..site, name: "B", colonies: 25 }], seed))
  check_calls(study, Plan { shuffles: 32, seed })
}
