// The chance for several districts taken together.
import math
import parallel
import ./contrast
import ./deck { Deck, deck_size, deck_start, hands, in_hand, shuffle_number }
import ./range { Range }
import ./rough { f32_rounding }
import ./scatter { Cloud, Margin }
import ./shuffles { Chance, Plan, lanes }
import ./survey { Survey }
import ./tally { Call, Tally, bar_for, call, most_doubts }

// Colonies are added up this many numbers at a time, which is all of them for 19 junctions.
const row_size = 48

// This many shuffles are added up together, whose sums fit in the fastest cache.
const hands_at_once = 4

type Row = [F32; row_size]

// A colony's numbers are its square and then its coordinates, with one row of them in each slice.
type Points { slices: List<List<Row>>, counts: List<Size>, weights: List<F64>, margin: Margin }

// What a shuffle's districts come to: each one's sum of squares, and its sum's squared length.
type Sums { squares: F64 = 0.0, length: F64 = 0.0 }

pub fn chance(survey: Survey, chosen: [Size], plan: Plan) -> Chance {
  claim result.is_of(plan)

  scatter = survey.scatter(chosen)
  (points, bar) = (Points.of(scatter.cloud(), scatter.counts), bar_for(scatter.observed()))
  labels = true_labels(points.counts)

  var tally = Tally.empty()
  while tally.end < plan.shuffles {
    invariant if tally.end == plan.shuffles {
      tally.doubts.is_empty()
    } else {
      tally.end % deck_size == 0
    }

    first = tally.end / deck_size
    count = min(most_doubts, plan.shuffles - tally.end).ceil_div(deck_size)
    parts = parallel.filled_by(count, at => points.tally(labels, first + at, bar, plan))
    for at, part in parts {
      invariant tally.first == 0 and tally.end == deck_start(first + at, plan)

      tally.add(part)
    }

    if tally.end == plan.shuffles or tally.doubts.size > most_doubts {
      survey.settle(chosen, plan, edit tally)
    }
  }

  tally.chance(plan)
}

fn true_labels(counts: [Size]) -> List<u32> {
  claim has_counts(result, counts)

  shuffles.true_labels(counts).map(label => u32(label))
}

// Each district has exactly its count, and no colony is left over.
spec fn has_counts(labels: [u32], counts: [Size]) -> Bool {
  labels.size == counts.sum()
    and every district, count in counts { labels.count(label => label == district) == count }
}

proof fn keeps_counts(shuffle: [u32], labels: [u32], counts: [Size]) {
  require is_permutation(shuffle, labels), has_counts(labels, counts)
  claim has_counts(shuffle, counts)
}

fn Points.of(cloud: Cloud, counts: [Size]) -> Points {
  claim result.counts == counts

  size = cloud.squares.size
  var slices =
    List.filled((cloud.columns.size + 1).ceil_div(row_size), List.filled(size, [F32(0); row_size]))
  for colony, square in cloud.squares {
    slices[0][colony][0] = F32(square)
    for at, column in cloud.columns {
      slices[(at + 1) / row_size][colony][(at + 1) % row_size] = F32(column[colony])
    }
  }

  // A number is rounded once as it's stored, and once for each colony that's added after it.
  // Squaring a sum, and adding up the squares, takes under eight more.
  rounding = 2.0 * f32_rounding * F64((counts.max() else 0) + 4)
  margin = Margin {
    ..cloud.margin,
    root: cloud.margin.root
      + rounding * math.sum_of(cloud.columns, column => math.dot(column, column)).sqrt(),
    spread: cloud.margin.spread + rounding * math.sum_of(cloud.squares, square => square.abs()),
  }

  Points { slices, counts, weights: contrast.weights(counts), margin }
}

fn Points.tally(self, labels: [u32], number: Size, bar: Range, plan: Plan) -> Tally {
  proved require has_counts(labels, @counts)
  claim result.first == deck_start(number, plan) and result.end == deck_start(number + 1, plan)

  var deck = Deck(labels, plan.seed, number), calls = [Call.too_close; deck_size]
  var totals = List.filled(@counts.size, [[F32(0); row_size]; hands_at_once])
  var sums = List.filled(@counts.size, [Sums {}; hands_at_once])
  for turn in 0..lanes {
    invariant every hand in 0..hands { is_permutation(in_hand(deck.labels, hand), labels) }

    deck.shuffle()
    prove every hand in 0..hands { has_counts(in_hand(deck.labels, hand), @counts) } by {
      keeps_counts(in_hand(deck.labels, hand), labels, @counts)
    }

    for first_hand in 0..hands by hands_at_once {
      if shuffle_number(number, turn, first_hand) >= plan.shuffles { break }
      @find_sums(deck.labels, first_hand, edit totals, edit sums)
      for hand in 0..hands_at_once {
        calls[shuffle_number(0, turn, first_hand + hand)] = call(@score(sums, hand), bar)
      }
    }
  }

  first = deck_start(number, plan)
  Tally.of_calls(first, calls[..deck_start(number + 1, plan) - first])
}

// `totals` are zeros before and after.
inline fn Points.find_sums(
  self,
  labels: [u32],
  first_hand: Size,
  edit totals: [[Row; hands_at_once]],
  edit sums: [[Sums; hands_at_once]],
) {
  proved require every hand in 0..hands { has_counts(in_hand(labels, hand), @counts) }

  sums.fill([Sums {}; hands_at_once])
  for at, slice in @slices {
    add_up(slice, labels, first_hand, edit totals)
    move_totals(edit totals, at == 0, edit sums)
  }
}

simd fn add_up(rows: [Row], labels: [u32], first_hand: Size, edit totals: [[Row; hands_at_once]]) {
  require labels.size == rows.size * hands, first_hand + hands_at_once <= hands

  for colony, row in rows {
    var own = [F32(0); row_size]
    for k in 0..row_size { own[k] = row[k] }
    for hand in 0..hands_at_once {
      edit total = totals[labels[colony * hands + first_hand + hand]][hand]
      for k in 0..row_size { total[k] += own[k] }
    }
  }
}

// Leaves zeros in `totals`.
simd fn move_totals(
  edit totals: [[Row; hands_at_once]],
  has_squares: Bool,
  edit sums: [[Sums; hands_at_once]],
) {
  require totals.size == sums.size

  var counted = [F32(1); 16]
  if has_squares { counted[0] = 0.0 }
  for district, edit rows in totals {
    for hand, edit row in rows {
      var sixteen = [F32(0); 16], eight = [F32(0); 8], four = [F32(0); 4]
      for k in 0..16 { sixteen[k] = row[k] * row[k] * counted[k] }
      for part in 1..row_size / 16 {
        for k in 0..16 {
          sixteen[k] = row[16 * part + k].mul_add(row[16 * part + k], sixteen[k])
        }
      }

      for k in 0..8 { eight[k] = sixteen[k] + sixteen[k + 8] }
      for k in 0..4 { four[k] = eight[k] + eight[k + 4] }
      sums[district][hand].length += (four[0] + four[2]) + (four[1] + four[3])
      if has_squares { sums[district][hand].squares = row[0] }
      for k in 0..row_size { row[k] = 0.0 }
    }
  }
}

fn Points.score(self, sums: [[Sums; hands_at_once]], hand: Size) -> Range {
  var between = 0.0, noise = 0.0, heaviest = 0.0
  for district, own in sums {
    part = own[hand].length / F64(@counts[district])
    between += part
    noise += @weights[district] * (own[hand].squares - part)
    heaviest = max(heaviest, @weights[district])
  }

  @margin.score(between, noise, heaviest)
}
