import ./shuffles { Chance }

// What the rough scores and the exact ones say about a shuffle.
data Shuffle { rough: Call, reaches: Bool }

type Call = reaches | misses | too_close

fn tally_of(all: [Shuffle], first: Size, end: Size) -> Tally {
  doubts = List
    .filled_by(end - first, at => u32(first + at))
    .filter(number => all[number].rough == :too_close)
  Tally.of(first, end, all[first..end].count(shuffle => shuffle.rough == :reaches), doubts)
}

test "a chance counts the true labels, and each shuffle by its first sure call" (
  all: [Shuffle; 19],
  cut: u8,
) {
  middle = Int(cut) % 20
  var tally = tally_of(all, 0, middle)
  tally.add(tally_of(all, middle, 19))
  tally.settle(doubts => doubts.count(number => all[number].reaches))

  reached = all.count(shuffle => match shuffle.rough {
    :too_close => shuffle.reaches
    rough => rough == :reaches
  })

  expect tally.least_chance(Plan { shuffles: 19, seed: 1 })
    == Chance { ways: reached + 1, out_of: 20 }
}
