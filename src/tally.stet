// Counts the shuffles that score at least as high as the true labels, when scores are only known
// roughly. Any shuffle that's too close to call is set aside, to be scored in full precision.
import ./range { Range }
import ./shuffles { Chance, Plan, tie_margin }

// More doubts than this are settled at once, so that a long run doesn't fill the memory with them.
pub const most_doubts = 1 << 20

// `doubts` are the numbers of shuffles.
pub data Tally { sure: Size = 0, doubts: List<u32> = [] }

// Returns the range in which a score may or may not reach one that's in `observed`.
pub fn bar_for(observed: Range) -> Range {
  Range { low: observed.low * (1.0 - 2.0 * tie_margin), high: observed.high }
}

pub fn Tally.count(edit self, shuffle: Size, score: Range, bar: Range) {
  if score.low >= bar.high {
    @sure += 1
  } else if not (score.high < bar.low) {
    @doubts.push(u32(shuffle))
  }
}

pub fn Tally.add(edit self, other: Tally) {
  @sure += other.sure
  @doubts.extend(other.doubts)
}

// `count` returns a tally of the shuffles that it's given, by closer scores.
pub fn Tally.narrow(edit self, count: fn([u32]) -> Tally) {
  @doubts.sort()
  closer = count(@doubts)
  self = Tally { sure: @sure + closer.sure, doubts: closer.doubts }
}

// `count_exactly` returns how many of the shuffles that it's given reach the bar.
pub fn Tally.settle(edit self, count_exactly: fn([u32]) -> Size) {
  if not @doubts.is_empty() { @narrow(doubts => Tally { sure: count_exactly(doubts) }) }
}

// Returns the chance, if there are no doubts and every shuffle was counted. It's never too high.
pub fn Tally.least_chance(self, plan: Plan) -> Chance {
  Chance { ways: @sure + 1, out_of: plan.shuffles + 1 }
}

// Returns the chance if every doubt were to reach the bar.
pub fn Tally.most_chance(self, plan: Plan) -> Chance {
  Chance { ways: @sure + @doubts.size + 1, out_of: plan.shuffles + 1 }
}
