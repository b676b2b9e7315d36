// A whole deck's shuffles, laid out in vectors for the sieve.
part proofs/dealt

import masks
import ./deck { Deck, deck_size, deck_start, hands, in_hand, shuffle_number }
import ./range { Range }
import ./shuffles { Plan, lanes }
import ./sieve { Highest, Levels, vectors, width }
import ./tally { Tally, are_among }

// Deck `number`, and a bit for each of its shuffles that was asked for, which are `first..end`.
pub type Dealt {
  pub readonly levels: List<Levels>,
  pub readonly first: Size,
  pub readonly end: Size,
  wanted: Bits,
}
  claim @first <= @end <= @first + deck_size
  claim every v in 0..vectors {
    every k in 0..width { has_bit(@wanted[v], k) == (@first + offset(v, k) < @end) }
  }

// A bit for each shuffle.
type Bits = [u32; vectors]

// Returns how many of its deck's shuffles come before shuffle k of vector v.
inline fn offset(v: Size, k: Size) -> Size { shuffle_number(0, 2 * v + k / hands, k % hands) }

pub fn Dealt.of(labels: [u16], number: Size, plan: Plan) -> Dealt {
  claim result.first == deck_start(number, plan) and result.end == deck_start(number + 1, plan)
  claim every v in 0..vectors {
    every k in 0..width { is_permutation(in_shuffle(result.levels, v, k), labels) }
  }

  (first, end) = (deck_start(number, plan), deck_start(number + 1, plan))
  var wanted = [u32(0); vectors]
  for v in 0..vectors {
    wanted[v] = masks.bitmask_x32(k => first + offset(v, k) < end)
  }

  Dealt { levels: deal(labels, plan.seed, number), first, end, wanted }
}

// A vector has two turns of the deck.
simd fn deal(labels: [u16], seed: Int, number: Size) -> List<Levels> {
  claim every v in 0..vectors {
    every k in 0..width { is_permutation(in_shuffle(result, v, k), labels) }
  }

  var deck = Deck(labels, seed, number)
  var levels = List.filled(labels.size, [[u16(0); width]; vectors])
  for turn in 0..lanes {
    invariant every hand in 0..hands { is_permutation(in_hand(deck.labels, hand), labels) }
    invariant every v in 0..vectors {
      every k in 0..width {
        if 2 * v + k / hands < turn { is_permutation(in_shuffle(levels, v, k), labels) }
      }
    }

    deck.shuffle()
    set_turn(edit levels, turn, deck.labels)
  }

  levels
}

inline fn set_turn(edit levels: [Levels], turn: Size, labels: [u16]) {
  require turn < lanes, labels.size == levels.size * hands
  claim every v in 0..vectors {
    every k in 0..width {
      in_shuffle(levels, v, k)
        == if 2 * v + k / hands == turn {
          in_hand(labels, k % hands)
        } else {
          in_shuffle(old levels, v, k)
        }
    }
  }

  for member, edit row in levels {
    row[turn / 2][turn % 2 * hands..][..hands].copy_from(labels[member * hands..][..hands])
  }
}

// Returns each member's label in shuffle k of vector v.
pub spec fn in_shuffle(levels: [Levels], v: Int, k: Int) -> [u16] {
  require 0 <= v < vectors, 0 <= k < width

  levels.map(row => row[v][k])
}

pub simd fn Dealt.tally(self, scores: Highest, bar: Range) -> Tally {
  claim result.first == @first and result.end == @end

  if scores.raised == 0 and bar.low > 0.0 { return Tally.of(@first, @end, 0, []) }

  // The bar is widened by more than it's rounded.
  (low, high) = (F32(bar.low * 0.999_999), F32(bar.high * 1.000_001))
  var reaches = [u32(0); vectors], misses = [u32(0); vectors]
  for v in 0..vectors {
    reaches[v] = masks.bitmask_x32(k => scores.low[v][k] >= high)
    misses[v] = masks.bitmask_x32(k => scores.high[v][k] < low)
  }

  @count(reaches, misses)
}

inline fn Dealt.count(self, reaches: Bits, misses: Bits) -> Tally {
  claim result.first == @first and result.end == @end

  // Each shuffle that was asked for is sure if it reaches, and in doubt unless it misses.
  claim result.sure == range_list(0, vectors).sum(v => (@wanted[v] & reaches[v]).count_ones())
  claim every v in 0..vectors {
    every k in 0..width {
      if has_bit(@wanted[v] & ~reaches[v] & ~misses[v], k) {
        any doubt in result.doubts { doubt == @first + offset(v, k) }
      }
    }
  }

  var sure: Size = 0, doubts = List<u32>()
  for v in 0..vectors {
    invariant sure + doubts.size <= range_list(0, v).sum(done => @wanted[done].count_ones())
    invariant every done in 0..v {
      every k in 0..width {
        if has_bit(@wanted[done] & ~reaches[done] & ~misses[done], k) {
          any doubt in doubts { doubt == @first + offset(done, k) }
        }
      }
    }

    sure += (@wanted[v] & reaches[v]).count_ones()
    @add_doubts(v, @wanted[v] & ~reaches[v] & ~misses[v], edit doubts)
  }

  proof wants_each_once(self)
  Tally.of(@first, @end, sure, doubts)
}

inline fn Dealt.add_doubts(self, v: Size, close: u32, edit doubts: List<u32>) {
  proved require v < vectors and every k in 0..width {
    if has_bit(close, k) { has_bit(@wanted[v], k) }
  }

  proved require are_among(doubts, @first, @end)
    and every doubt in doubts { (doubt - @first) % lanes < 2 * v }
  claim are_among(doubts, @first, @end)
    and every doubt in doubts { (doubt - @first) % lanes < 2 * v + 2 }
  claim (old doubts).is_prefix_of(doubts) and doubts.size == old doubts.size + close.count_ones()
  claim every k in 0..width {
    if has_bit(close, k) {
      any doubt in doubts { doubt == @first + offset(v, k) }
    }
  }

  var left = u64(close)
  while left != 0 {
    invariant every k in 0..64 {
      if has_bit(left, k) { has_bit(close, k) }
    }

    invariant are_among(doubts, @first, @end)
      and every doubt in doubts { (doubt - @first) % lanes < 2 * v + 2 }
    invariant (old doubts).is_prefix_of(doubts)
      and doubts.size + left.count_ones() == old doubts.size + close.count_ones()
    invariant every k in 0..width {
      if has_bit(close, k) {
        has_bit(left, k) != any doubt in doubts { doubt == @first + offset(v, k) }
      }
    }

    proof clears_one(left)
    doubts.push(u32(@first + offset(v, masks.first_set_bit(left))))
    left = masks.clear_first_set_bit(left)
  }
}
