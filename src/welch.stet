// Scores shuffles and splits of several groups taken together, in vector code.
//
// The score is that of Welch's analysis of variance, in which each group's average is weighed by
// how little its own members vary. With one measure of noise for them all, a group that scatters
// more than the others would stand out, as it doesn't once shuffles have mixed it with them.
import parallel
import ./contrast { rounding }
import ./deck { Deck, deck_size, deck_start, hands, in_hand, shuffle_number }
import ./every_split { Splits }
import ./junctions { Average }
import ./shuffles { Chance, Labels, Plan, Scores, lanes }

// Members are added up this many numbers at a time, which is all of them for 19 junctions.
const row_size = 40

// This many shuffles are added up together, whose sums fit in the fastest cache.
const hands_at_once = 2

type Row = [F64; row_size]

// The sum of one slice's rows, for each group and each hand.
type Totals = List<[Row; hands_at_once]>

// A member's numbers are its squared distance from the center and then its coordinates, with one
// row of them in each slice.
pub type Points { slices: List<List<Row>>, pub readonly counts: List<Size> }

fn true_labels(counts: [Size]) -> List<u32> {
  claim has_counts(result, counts)

  shuffles.true_labels(counts).map(label => u32(label))
}

// Each group has exactly its count, and no member is left over.
spec fn has_counts(labels: [u32], counts: [Size]) -> Bool {
  labels.size == counts.sum()
    and every group, count in counts { labels.count(label => label == group) == count }
}

proof fn keeps_counts(shuffle: [u32], labels: [u32], counts: [Size]) {
  require is_permutation(shuffle, labels), has_counts(labels, counts)
  claim has_counts(shuffle, counts)
}

pub fn Points.of(members: [Average], counts: [Size]) -> Points {
  claim result.counts == counts

  center = junctions.average(members)
  var slices = List.filled(
    (2 * center.size + 1).ceil_div(row_size),
    List.filled(members.size, [0.0; row_size]),
  )
  for member, points in members {
    for junction, point in points {
      offset = point.minus(center[junction])
      slices[0][member][0] += offset.squared_length()
      for (at, value) in [(2 * junction + 1, offset.x), (2 * junction + 2, offset.y)] {
        slices[at / row_size][member][at % row_size] = value
      }
    }
  }

  Points { slices, counts }
}

// Returns the score of the true labels.
pub fn Points.observed(self) -> F64 { @score(true_labels(@counts)) }

// Returns the chance that a shuffle of these points scores at least `observed`.
pub fn Points.chance(self, observed: F64, plan: Plan) -> Chance {
  claim result.is_of(plan)

  labels = true_labels(@counts)
  parts = parallel.filled_by(plan.shuffles.ceil_div(deck_size), number => {
    @count_reaching(labels, number, observed, plan)
  })

  var ways: Size = 1
  for number, reached in parts {
    invariant 1 <= ways <= 1 + deck_start(number, plan)

    ways += reached
  }

  Chance { ways, out_of: plan.shuffles + 1 }
}

// Like `chance`, but tries each split once.
pub fn Points.split_chance(self, observed: F64, splits: Splits) -> Chance {
  proved require splits.counts == @counts
  claim result.ways >= 1 and result.out_of == splits.size

  splits.chances([observed], batch => @batch_scores(batch))[0]
}

// Scores one labeling, by the same code as the shuffles.
pub fn Points.score(self, labels: [u32]) -> F64 {
  proved require has_counts(labels, @counts)

  var totals = @no_totals()
  @scores(Deck(labels, 0, 0).labels, 0, edit totals)[0]
}

// Scores a batch as a deck that has a hand for each lane.
fn Points.batch_scores(self, batch: [Labels]) -> Scores {
  proved require shuffles.has_counts(batch, @counts)

  labels = List.filled_by(batch.size * hands, at => u32(batch[at / hands][at % hands]))
  var totals = @no_totals(), found = [0.0; lanes]
  for first_hand in 0..hands by hands_at_once {
    for hand, score in @scores(labels, first_hand, edit totals) { found[first_hand + hand] = score }
  }

  found
}

fn Points.no_totals(self) -> List<Totals> {
  List.filled(@slices.size, List.filled(@counts.size, [[0.0; row_size]; hands_at_once]))
}

// Returns how many of deck `number`'s shuffles score at least `observed`.
fn Points.count_reaching(self, labels: [u32], number: Size, observed: F64, plan: Plan) -> Size {
  proved require has_counts(labels, @counts)
  claim result <= deck_start(number + 1, plan) - deck_start(number, plan)

  var deck = Deck(labels, plan.seed, number), batches = [[0.0; lanes]; hands]
  var totals = @no_totals()
  for turn in 0..lanes {
    invariant every hand in 0..hands { is_permutation(in_hand(deck.labels, hand), labels) }

    deck.shuffle()
    prove every hand in 0..hands { has_counts(in_hand(deck.labels, hand), @counts) } by {
      keeps_counts(in_hand(deck.labels, hand), labels, @counts)
    }

    for first_hand in 0..hands by hands_at_once {
      if shuffle_number(number, turn, first_hand) >= plan.shuffles { break }
      for hand, score in @scores(deck.labels, first_hand, edit totals) {
        batches[first_hand + hand][turn] = score
      }
    }
  }

  shuffles.count_first(batches, deck_start(number + 1, plan) - deck_start(number, plan), observed)
}

// `totals` are zeros before and after.
inline fn Points.scores(
  self,
  labels: [u32],
  first_hand: Size,
  edit totals: [Totals],
) -> [F64; hands_at_once] {
  proved require every hand in 0..hands { has_counts(in_hand(labels, hand), @counts) }

  for at, slice in @slices { add_up(slice, labels, first_hand, edit totals[at]) }

  var scores = [0.0; hands_at_once]
  for hand, edit score in scores { score = take_score(@counts, hand, edit totals) }
  scores
}

simd fn add_up(rows: [Row], labels: [u32], first_hand: Size, edit totals: [[Row; hands_at_once]]) {
  require labels.size == rows.size * hands, first_hand + hands_at_once <= hands

  for member, row in rows {
    var own = [0.0; row_size]
    for k in 0..row_size { own[k] = row[k] }
    for hand in 0..hands_at_once {
      edit total = totals[labels[member * hands + first_hand + hand]][hand]
      for k in 0..row_size { total[k] += own[k] }
    }
  }
}

// Returns one hand's score, and leaves zeros in its totals. As in `contrast.ratio`, the floors keep
// identical wings from being judged by their rounding.
simd fn take_score(counts: [Size], hand: Size, edit totals: [Totals]) -> F64 {
  // A group's weight is 1 over the variance of its average.
  var weights = List.filled(counts.size, 0.0), total_weight = 0.0, between = 0.0
  for group, edit weight in weights {
    count = F64(counts[group])
    squares = replace(edit totals[0][group][hand][0], 0.0)
    var own = 0.0
    for edit slice in totals {
      edit row = slice[group][hand]
      for k in 0..row_size { row[k] *= 1.0 / count }
      own += count * squared_length(row)
    }

    weight = count / max((squares - own) / (count - 1.0), rounding)
    total_weight += weight
    between += own
  }

  var score = 0.0
  for edit slice in totals {
    var center = [0.0; row_size]
    for group, weight in weights {
      (row, share) = (slice[group][hand], weight / total_weight)
      for k in 0..row_size { center[k] = row[k].mul_add(share, center[k]) }
    }

    for group, weight in weights {
      edit row = slice[group][hand]
      var offset = [0.0; row_size]
      for k in 0..row_size { (offset[k], row[k]) = (row[k] - center[k], 0.0) }
      score += weight * squared_length(offset)
    }
  }

  if between > rounding { score } else { 0.0 }
}

inline fn squared_length(row: Row) -> F64 {
  var eight = [0.0; 8], four = [0.0; 4]
  for part in 0..row_size / 8 {
    for k in 0..8 {
      eight[k] = row[8 * part + k].mul_add(row[8 * part + k], eight[k])
    }
  }

  for k in 0..4 { four[k] = eight[k] + eight[k + 4] }
  (four[0] + four[2]) + (four[1] + four[3])
}
