// Makes sixteen batches of shuffles side by side. They're exactly the ones that `shuffles.shuffled`
// makes, since lib/random promises its numbers for a seed, but the generators run in vector lanes.
part proofs/deck

import masks
import random
import ./shuffles { Plan, lanes }

// A deck has this many generators, and each shuffles its own copy of the labels.
pub const hands = 16

// Numbers are drawn for this many swaps in each hand at a time.
const draw_size = 64

// The state of xoshiro256**, for each hand.
type Generators { a: [u64; hands], b: [u64; hands], c: [u64; hands], d: [u64; hands] }

// Member i's label in hand h is `labels[i * hands + h]`.
pub type Deck<T> { pub readonly labels: List<T>, generators: Generators, picks: List<[u32; hands]> }
  claim @labels.size % hands == 0

// Returns each member's label in one hand.
pub spec fn in_hand<T: Exact>(labels: [T], hand: Int) -> [T] {
  require 0 <= hand < hands
  claim result.size == labels.size / hands
  claim every member in 0..result.size { identical(result[member], labels[member * hands + hand]) }

  range_list(0, labels.size / hands).map(member => labels[member * hands + hand])
}

// Each of the picks is a position in its own hand, among the members that are left.
spec fn are_in_reach(picks: [[u32; hands]], first_bound: Int) -> Bool {
  every at, row in picks {
    every hand in 0..hands {
      row[hand] % hands == hand and row[hand] < (first_bound - at) * hands
    }
  }
}

// Hand h makes batch `hands * number + h`.
pub fn Deck.new<T: Plain>(labels: [T], seed: Int, number: Size) -> Deck<T> {
  claim result.labels.size == labels.size * hands
  claim every hand in 0..hands { identical(in_hand(result.labels, hand), labels) }

  var generators = Generators { a: [0; hands], b: [0; hands], c: [0; hands], d: [0; hands] }
  for hand in 0..hands {
    generators.set(hand, random.stream(seed, hands * number + hand))
  }

  var dealt = List<T>()
  dealt.reserve_exact(labels.size * hands)
  for label in labels { dealt.extend([label; hands]) }

  Deck { labels: dealt, generators, picks: List.filled(draw_size, [0; hands]) }
}

// A deck is shuffled once for each lane of a batch, so it makes this many shuffles in all.
pub const deck_size = hands * lanes

// Returns how many of the plan's shuffles come before deck `number`.
pub fn deck_start(number: Size, plan: Plan) -> Size { min(number * deck_size, plan.shuffles) }

// Returns which of all the shuffles a hand of deck `number` holds after this turn.
pub inline fn shuffle_number(number: Size, turn: Size, hand: Size) -> Size {
  number * deck_size + hand * lanes + turn
}

// Fisher-Yates, from the last label down. A label only ever swaps with another in its hand.
pub fn Deck.shuffle<T: Plain>(edit self) {
  // Each hand keeps the very labels that it had, so every group keeps its count of members.
  claim @labels.size == old @labels.size
  claim same_hands(@labels, old @labels)

  var end = @labels.size / hands
  while end > 1 {
    count = min(draw_size, end - 1)
    @generators.draw(u32(end), edit @picks[..count])
    swap_last(edit @labels, end, @picks[..count])
    end -= count
  }
}

// Swaps each of the last members' labels, in reverse, with the label of the member that it picked.
fn swap_last<T: Plain>(edit labels: [T], end: Size, picks: [[u32; hands]]) {
  require picks.size <= end, end * hands <= labels.size
  proved require labels.size % hands == 0, are_in_reach(picks, end)
  claim same_hands(labels, old labels)

  var last = end * hands
  for row in picks {
    last -= hands
    for hand in 0..hands {
      spec before = labels
      labels.swap(last + hand, row[hand])
      proof swap_within_hand(before, last + hand, row[hand])
    }
  }
}

pub spec fn same_hands<T: Exact>(a: [T], b: [T]) -> Bool {
  every hand in 0..hands { is_permutation(in_hand(a, hand), in_hand(b, hand)) }
}

// Draws what `Rng.below` gives for `first_bound`, then for one less, and so on. Each pick is the
// position in a deck of that member's label.
simd fn Generators.draw(edit self, first_bound: u32, edit picks: [[u32; hands]]) {
  require picks.size < first_bound <= u32.max_value() / hands
  claim are_in_reach(picks, first_bound)

  var a = copy @a, b = copy @b, c = copy @c, d = copy @d, least = [u32.max_value(); hands]
  for at, edit row in picks {
    invariant are_in_reach(picks[..at], first_bound)

    bound = u64(u32(first_bound - at))
    var scaled = [u64(0); hands]
    for k in 0..hands {
      invariant every done in 0..k { scaled[done] < bound << 32 }

      turned = (b[k] +% (b[k] <<% 2)).rotate_left(7)
      scaled[k] = ((turned +% (turned <<% 3)) >> 32) * bound
      (a[k], b[k], c[k], d[k]) = (
        a[k] ^ d[k] ^ b[k],
        b[k] ^ c[k] ^ a[k],
        c[k] ^ a[k] ^ (b[k] <<% 17),
        (d[k] ^ b[k]).rotate_left(45),
      )
    }

    for k in 0..hands {
      // A pick is under its bound, so the `require` above leaves room for this.
      row[k] = u32(scaled[k] >> 32) *% hands +% u32(k)
      least[k] = min(least[k], u32.wrap(scaled[k]) +% first_bound)
    }
  }

  // That scales only the top half of each number. The other half can carry into a pick, or make
  // `below` draw again, only if the fraction that's left over is within the bound of wrapping.
  if masks.bitmask_x16(k => least[k] <= first_bound) == 0 {
    self = Generators { a, b, c, d }
  } else {
    @draw_singly(first_bound, edit picks)
  }
}

fn Generators.draw_singly(edit self, first_bound: u32, edit picks: [[u32; hands]]) {
  claim are_in_reach(picks, first_bound)

  for hand in 0..hands {
    var rng = random.Rng.from_stand_in((@a[hand], @b[hand], @c[hand], @d[hand]))
      else panic("the state came from a generator")
    for at, edit row in picks { row[hand] = u32(rng.below(first_bound - at) * hands + hand) }
    @set(hand, rng)
  }
}

fn Generators.set(edit self, hand: Size, rng: random.Rng) {
  (@a[hand], @b[hand], @c[hand], @d[hand]) = rng.stand_in()
}
