// Lemmas for deck.stet.
part of deck

proof fn swap_within_hand<T: Exact>(labels: [T], i: Int, j: Int) {
  require 0 <= i < labels.size, 0 <= j < labels.size
  require labels.size % hands == 0, i % hands == j % hands
  claim same_hands(labels.swapped(i, j), labels)

  prove every hand in 0..hands {
    identical(
      in_hand(labels.swapped(i, j), hand),
      if hand == i % hands {
        in_hand(labels, hand).swapped(i / hands, j / hands)
      } else {
        in_hand(labels, hand)
      },
    )
  }
}
