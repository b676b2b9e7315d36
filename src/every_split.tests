fn within(counts: [Size], shuffles: Int) -> Splits? {
  Splits.within(counts, Plan { shuffles, seed: 1 })
}

fn splits_of(counts: [Size]) -> Splits { within(counts, 1_000_000_000) else panic("there are few") }

test "splits are only tried if there are no more of them than shuffles" {
  expect within([4, 4], 70)?.size == 70 and within([4, 4], 69) is none
  expect within([5, 4], 126)?.size == 126 and within([4, 5], 125) is none
  expect splits_of([4, 4, 4]).size == 34_650 and splits_of([16, 16]).size == 601_080_390
  expect within([17, 16], 1_000_000_000) is none and within([90_000; 9], 1_000_000_000) is none
}

// Writes out every labeling in order, and keeps those that have the right counts.
fn plain_splits(counts: [Size]) -> List<List<Size>> {
  var found: List<List<Size>> = [[]]
  for _ in 0..counts.sum() {
    found = found.flat_map(start => {
      List.filled_by(counts.size, zone => start + [Size(zone)]).filter(labels => {
        labels.count(label => label == labels[start.size]) <= counts[labels[start.size]]
      })
    })
  }

  found
}

test "each split has one number, and the true one is first" {
  counts: List<Size> = each([4, 4], [4, 7], [9, 4], [2, 1, 3], [2, 2, 2, 2])
  splits = splits_of(counts)
  expect List.filled_by(splits.size, number => splits.labels(number)) == plain_splits(counts)
  expect splits.labels(0) == shuffles.true_labels(counts)
}

test "the last of very many splits is the true one backward" {
  splits = splits_of(each([16, 16], [4, 390], [390, 4], [4, 5, 4, 5]))
  expect splits.labels(splits.size - 1) == splits.labels(0).reversed()
}

// Reads the labels as a number in base 2. No two splits tie, and the true one is the highest.
fn as_number(labels: [Size]) -> F64 {
  var number = 0.0
  for label in labels { number = 2.0 * number + F64(1 - label) }
  number
}

test "each split is scored once, whether or not it fills a batch or a core's part" {
  splits = splits_of(each([1, 16], [4, 4], [7, 8]))
  numbers = [0, 1, 16, splits.size - 2, splits.size - 1]
  found = splits.chances(numbers.map(number => as_number(splits.labels(number))), batch => {
    var scores = [0.0; lanes]
    for k in 0..lanes { scores[k] = as_number(batch.map(row => row[k])) }
    scores
  })

  expect found == numbers.map(number => Chance { ways: number + 1, out_of: splits.size })
}
