// A whole deck's shuffles, laid out in vectors for the sieve.
import masks
import ./deck { Deck, deck_size, hands, in_hand, shuffle_number }
import ./range { Range }
import ./shuffles { Plan, lanes }
import ./sieve { Highest, Levels, vectors, width }
import ./tally { Tally }

// Deck `number`, and a bit for each of its shuffles that was asked for.
pub type Dealt { pub readonly levels: List<Levels>, number: Size, wanted: [u32; vectors] }

pub fn Dealt.of(labels: [u16], number: Size, plan: Plan) -> Dealt {
  claim every v in 0..vectors {
    every k in 0..width { is_permutation(in_shuffle(result.levels, v, k), labels) }
  }

  levels = deal(labels, plan.seed, number)
  var dealt = Dealt { levels, number, wanted: [u32.max_value(); vectors] }
  if (number + 1) * deck_size <= plan.shuffles { return dealt }
  for v in 0..vectors {
    dealt.wanted[v] = masks.bitmask_x32(k => dealt.shuffle(v, k) < plan.shuffles)
  }

  dealt
}

// A vector has two turns of the deck.
simd fn deal(labels: [u16], seed: Int, number: Size) -> List<Levels> {
  claim every v in 0..vectors {
    every k in 0..width { is_permutation(in_shuffle(result, v, k), labels) }
  }

  var deck = Deck(labels, seed, number)
  var levels = List.filled(labels.size, [[u16(0); width]; vectors])
  for turn in 0..lanes {
    invariant levels.size == labels.size and deck.labels.size == labels.size * hands
    invariant every hand in 0..hands { is_permutation(in_hand(deck.labels, hand), labels) }
    invariant every v in 0..vectors {
      every k in 0..width {
        if 2 * v + k / hands < turn { is_permutation(in_shuffle(levels, v, k), labels) }
      }
    }

    deck.shuffle()
    set_turn(edit levels, turn, deck.labels)
  }

  levels
}

inline fn set_turn(edit levels: [Levels], turn: Size, labels: [u16]) {
  require turn < lanes, labels.size == levels.size * hands
  claim every v in 0..vectors {
    every k in 0..width {
      in_shuffle(levels, v, k)
        == if 2 * v + k / hands == turn {
          in_hand(labels, k % hands)
        } else {
          in_shuffle(old levels, v, k)
        }
    }
  }

  for colony, edit row in levels {
    invariant every at, own in levels {
      every v in 0..vectors {
        every k in 0..width {
          own[v][k]
            == if at < colony and 2 * v + k / hands == turn {
              labels[at * hands + k % hands]
            } else {
              (old levels)[at][v][k]
            }
        }
      }
    }

    row[turn / 2][turn % 2 * hands..][..hands].copy_from(labels[colony * hands..][..hands])
  }
}

// Returns each colony's label in shuffle k of vector v.
pub spec fn in_shuffle(levels: [Levels], v: Int, k: Int) -> [u16] {
  require 0 <= v < vectors, 0 <= k < width

  levels.map(row => row[v][k])
}

fn Dealt.shuffle(self, v: Size, k: Size) -> Size {
  shuffle_number(@number, 2 * v + k / hands, k % hands)
}

pub simd fn Dealt.tally(self, scores: Highest, bar: Range) -> Tally {
  var tally = Tally {}
  if scores.raised == 0 and bar.low > 0.0 { return tally }

  // The bar is widened by more than it's rounded.
  (low, high) = (F32(bar.low * 0.999_999), F32(bar.high * 1.000_001))
  for v in 0..vectors {
    sure = @wanted[v] & masks.bitmask_x32(k => scores.low[v][k] >= high)
    tally.sure += sure.count_ones()
    var doubts = u64(@wanted[v] & ~sure & ~masks.bitmask_x32(k => scores.high[v][k] < low))
    while doubts != 0 {
      tally.doubts.push(u32(@shuffle(v, masks.first_set_bit(doubts))))
      doubts = masks.clear_first_set_bit(doubts)
    }
  }

  tally
}
