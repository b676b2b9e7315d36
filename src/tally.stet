// Counts the shuffles that score at least as high as the true labels, when scores are only known
// roughly. Any shuffle that's too close to call is set aside, to be scored in full precision.
import ./range { Range }
import ./shuffles { Chance, Plan, tie_margin }

// More doubts than this are settled at once, so that a long run doesn't fill the memory with them.
pub const most_doubts = 1 << 20

// Of the shuffles `first..end`, `sure` reach the bar, and those with the numbers in `doubts` may.
pub type Tally {
  pub readonly first: Size,
  pub readonly end: Size,
  pub readonly sure: Size,
  pub readonly doubts: List<u32>,
}
  claim @sure + @doubts.size <= @end - @first
  claim are_among(@doubts, @first, @end)

// Each number is in the range, and none is repeated.
pub spec fn are_among(numbers: [u32], first: Int, end: Int) -> Bool {
  numbers.all_distinct(number => number) and every number in numbers { first <= number < end }
}

// Every shuffle has been counted, and none is in doubt.
pub spec fn Tally.is_complete(self, plan: Plan) -> Bool {
  @first == 0 and @end == plan.shuffles and @doubts.size == 0
}

// The same shuffles are counted, and some doubts may have been settled.
pub spec fn Tally.is_closer_than(self, other: Tally) -> Bool {
  @first == other.first
    and @end == other.end
    and other.sure <= @sure
    and @sure + @doubts.size <= other.sure + other.doubts.size
}

// Returns the range in which a score may or may not reach `observed`.
pub fn bar_for(observed: F64) -> Range {
  Range { low: observed * (1.0 - 2.0 * tie_margin), high: observed }
}

pub fn Tally.empty() -> Tally { Tally.of(0, 0, 0, []) }

pub fn Tally.of(first: Size, end: Size, sure: Size, take doubts: List<u32>) -> Tally {
  proved require sure + doubts.size <= end - first, are_among(doubts, first, end)

  Tally { first, end, sure, doubts }
}

// Only the very next shuffles can be added, so none is passed over or counted twice.
pub fn Tally.add(edit self, next: Tally) {
  proved require next.first == @end
  claim @first == old @first and @end == next.end
  claim @sure == old @sure + next.sure and @doubts == old @doubts + next.doubts

  @end = next.end
  @sure += next.sure
  @doubts.extend(next.doubts)
}

// `count_exactly` returns how many of the shuffles that it's given reach the bar.
pub fn Tally.settle(edit self, count_exactly: fn([u32]) -> Size) {
  claim @is_closer_than(old self) and @doubts.is_empty()

  if @doubts.is_empty() { return }
  @doubts.sort()
  @sure += count_exactly(@doubts)
  @doubts = []
}

// Returns the chance if no doubt, and no shuffle that's still to come, were to reach the bar. The
// true labels count once, since they tie with themselves.
pub fn Tally.least_chance(self, plan: Plan) -> Chance {
  proved require @end <= plan.shuffles
  claim result.ways == @sure + 1 and result.is_of(plan)

  Chance { ways: @sure + 1, out_of: plan.shuffles + 1 }
}

// Returns the chance if every doubt were to reach the bar.
pub fn Tally.most_chance(self, plan: Plan) -> Chance {
  proved require @end <= plan.shuffles
  claim result.ways == @sure + @doubts.size + 1 and result.is_of(plan)

  Chance { ways: @sure + @doubts.size + 1, out_of: plan.shuffles + 1 }
}
