// Lemmas for duels.stet.
part of duels

proof fn splits_at(labels: [u16], ends: [Size], end: Int) {
  require 0 < end <= labels.size, any each in ends { each == end }
  require every colony, label in labels { label == ends.count(each => each <= colony) }
  claim labels.count(label => label <= labels[end - 1]) == end

  prove every colony, label in labels { (label <= labels[end - 1]) == (colony < end) } by {
    more_have_ended(ends, colony, end - 1)
    more_have_ended(ends, end - 1, colony)
  }

  prove labels[..end].count(label => label <= labels[end - 1]) == end
  prove labels[end..].count(label => label <= labels[end - 1]) == 0
}

proof fn more_have_ended(ends: [Size], a: Int, b: Int) {
  claim if a <= b { ends.count(end => end <= a) <= ends.count(end => end <= b) }
  claim if any end in ends { a < end <= b } {
    ends.count(end => end <= a) < ends.count(end => end <= b)
  }
}

proof fn keeps_split(duel: Duel, shuffle: [u16], labels: [u16]) {
  require duel.is_split_by(labels), is_permutation(shuffle, labels)
  claim duel.is_split_by(shuffle)

  permutation_filter(shuffle, labels, label => label <= duel.level)
}

proof fn is_in_a_piece(pieces: [List<Size>], at: Size) {
  require pieces.flat_map(piece => piece).has(at)
  claim any piece in pieces { piece.has(at) }
}
