fn labels_in(deck: Deck<Size>, hand: Size) -> List<Size> {
  List.filled_by(deck.labels.size / hands, colony => deck.labels[colony * hands + hand])
}

fn check_deck(colonies: Size, seed: Int, number: Size) {
  labels: List<Size> = List.filled_by(colonies, colony => colony)
  batches = List.filled_by(hands, hand => {
    var rng = random.stream(seed, shuffle_number(number, 0, hand) / lanes)
    shuffles.shuffled(labels, edit rng)
  })

  var deck = Deck(labels, seed, number)
  for turn in 0..lanes {
    deck.shuffle()
    for hand, batch in batches {
      expect labels_in(deck, hand)
        == batch.map(row => row[shuffle_number(number, turn, hand) % lanes])
    }
  }
}

test "a deck makes the plain shuffles" (colonies: u8, seed: Int, number: u16) {
  check_deck(colonies % 12, seed, number)
}

test "a deck makes the plain shuffles at the edges of a draw" {
  check_deck(each(64, 65, 66, 130), 1, 0)
}

test "a draw that the library rejects is drawn again" {
  // This state's next number is 0, which is kept only for a power of two.
  var rng = random.Rng.from_stand_in((1, 0, 2, 3)) else panic("it isn't all zeros")
  var labels: List<Size> = List.filled_by(each(7, 8, 100), colony => colony)
  var deck = Deck(labels, 1, 0)
  deck.generators.set(5, rng)
  for _ in 0..2 {
    deck.shuffle()
    rng.shuffle(edit labels)
    expect labels_in(deck, 5) == labels
  }
}

test "a draw whose low half carries gives the library's number" {
  var generators = Deck([0], 1, 0).generators, picks = [[u32(0); hands]; draw_size]
  var rngs = List.filled_by(hands, hand => random.stream(1, hand))
  bound = each(2_000_000, 200_000_000)
  for _ in 0..20 {
    generators.draw(u32(bound), edit picks)
    for at, row in picks {
      for hand, edit rng in rngs { expect row[hand] == rng.below(bound - at) * hands + hand }
    }
  }
}
