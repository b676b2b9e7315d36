import random
import ./duels
import ./junctions
import ./samples { Site, any_study, plain_wing, sample_wings, study_of }
import ./shuffles { lanes }
import ./study { Study }

// Returns the widest range of a batch of shuffles.
fn check_ranges(study: Study, edit rng: random.Rng) -> F64 {
  whole = duels.contrast_of(junctions.district_groups(study), (0, 1))
  batch = shuffles.shuffled(shuffles.true_labels(whole.counts), edit rng)
  scores = whole.scores(batch)

  // Each vector has one of the shuffles, in a lane of its own.
  var levels = List.filled(batch.size, [[u16(0); width]; vectors])
  for colony, labels in batch {
    for lane in 0..lanes { levels[colony][lane % vectors][2 * lane] = u16(labels[lane]) }
  }

  parts = whole.cloud.columns.chunks(2)
    .map(columns => Sieve.of(Cloud { ..whole.cloud, columns }, whole.counts[0]))
  sieve = Sieve.over(parts, whole.cloud.squares, whole.counts[0])
  var picks = room_for_picks(batch.size)
  var lengths = [[F32(0); width]; vectors], highest = Highest {}, widest = 0.0
  find_picks(levels, 0, edit picks)
  sift_all(parts, picks, [], edit lengths, edit highest)
  sieve.raise(picks, lengths, 0.0, edit highest)
  for lane, score in scores {
    (v, k) = (lane % vectors, 2 * lane)
    expect highest.low[v][k] <= score <= highest.high[v][k]
    expect score == 0.0 or lengths[v][k] >= sieve.quiet_length(score)
    widest = max(widest, highest.high[v][k] - highest.low[v][k])
  }

  widest
}

test "each shuffle's score is in its range, and isn't passed over" (seed: u32) {
  var rng = random.new(seed)
  _ = check_ranges(any_study(edit rng), edit rng)
}

test "for real wings the scores' ranges are narrow, in one chunk or two" {
  var rng = random.new(1)
  site = Site { name: "A", colonies: each(11, 100), wings: 1, marks: plain_wing()[2..7] }
  study = study_of(sample_wings([site, Site { ..site, name: "B", colonies: 63 }], 1))
  expect check_ranges(study, edit rng) < 0.15
}

test "a sieve over several others has the bounds of one with all of their columns" {
  var rng = random.new(1)
  columns = List.filled_by(4, _ => List.filled_by(12, _ => rng.normal()))
  squares = List.filled_by(12, colony => math.sum_of(columns, column => column[colony].powi(2)))
  whole = Cloud { columns, squares }
  parts = [0, 2].map(at => Sieve.of(Cloud { ..whole, columns: columns[at..][..2] }, 5))
  expect Sieve.over(parts, squares, 5) == Sieve { ..Sieve.of(whole, 5), columns: [] }
}
