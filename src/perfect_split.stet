// The best that two groups could do: a perfect split, which no other split scores as high as.
// Shuffles still reach it whenever they happen to deal that very split again.
import parallel
import ./deck { Deck, deck_size, hands, shuffle_number }
import ./shuffles { Plan, lanes }

// Looking through the shuffles isn't worth it for luck that's rarer than this.
const negligible = 1e-6

// Returns the number of splits of two groups of these sizes, which may be infinity. It's the number
// that every_split.stet tries, so two groups of 4 have 70.
fn split_count(a: Size, b: Size) -> F64 {
  var count = 1.0
  for i in 1..=a { count = count * F64(b + i) / F64(i) }
  count
}

// Returns n, where 1 split in n scores as high as a perfect one. Two groups of the same size score
// the same when they change places, so 2 of their splits do.
pub fn rarity(a: Size, b: Size) -> F64 {
  split_count(a, b) / (if a == b { 2.0 } else { 1.0 })
}

// Returns whether at least `times` of the plan's shuffles deal the true split again.
pub fn is_dealt_again(a: Size, b: Size, plan: Plan, times: Size) -> Bool {
  if times == 0 { return true }

  // This is Chernoff's bound on the chance of that.
  expected = F64(plan.shuffles) / rarity(a, b)
  if (1.0.exp() * expected / F64(times)).pow(F64(times)) < negligible { return false }

  labels = shuffles.true_labels([a, b]).map(label => u32(label))
  counts = parallel.filled_by(plan.shuffles.ceil_div(deck_size), number => {
    times_in_deck(labels, a, plan, number)
  })

  counts.sum() >= times
}

// The first `a` labels are 0, and the others are 1.
fn times_in_deck(labels: [u32], a: Size, plan: Plan, number: Size) -> Int {
  var deck = Deck(labels, plan.seed, number), times = 0
  for turn in 0..lanes {
    deck.shuffle()
    var moved = [u32(0); hands]
    for member in 0..a {
      row = deck.labels[member * hands..][..hands]
      for hand in 0..hands { moved[hand] += row[hand] }
    }

    for hand, count in moved {
      // Two groups of the same size may also have changed places.
      is_same = count == 0 or (count == a and 2 * a == labels.size)
      times += Int(is_same and shuffle_number(number, turn, hand) < plan.shuffles)
    }
  }

  times
}
