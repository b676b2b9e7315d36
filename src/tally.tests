import ./shuffles { Chance }

test "a score is only called if its whole range is on one side of the bar" {
  bar = Range { low: 1.0, high: 2.0 }
  expect call(Range { low: 2.0, high: 3.0 }, bar) == :reaches
  expect call(Range { low: 0.0, high: 0.9 }, bar) == :misses
  expect call(each(Range { low: 0.0, high: 1.0 }, Range { low: 1.9, high: 3.0 }), bar) == :too_close
  expect call(Range { low: 0.0 / 0.0, high: 0.0 / 0.0 }, bar) == :too_close
}

// What the rough scores, the closer ones and the exact ones say about a shuffle.
data Shuffle { rough: Call, closer: Call, reaches: Bool }

test "a chance counts the true labels, and each shuffle by its first sure call" (
  all: [Shuffle; 19],
  cut: u8,
) {
  (calls, middle) = (all.map(shuffle => shuffle.rough), Int(cut) % 20)
  var tally = Tally.of_calls(0, calls[..middle])
  tally.add(Tally.of_calls(middle, calls[middle..]))
  tally.narrow(doubts => doubts.map(number => all[number].closer))
  tally.settle(doubts => doubts.count(number => all[number].reaches))

  reached = all.count(shuffle => match (shuffle.rough, shuffle.closer) {
    (:too_close, :too_close) => shuffle.reaches
    (:too_close, closer) => closer == :reaches
    (rough, _) => rough == :reaches
  })

  expect tally.chance(Plan { shuffles: 19, seed: 1 }) == Chance { ways: reached + 1, out_of: 20 }
}
