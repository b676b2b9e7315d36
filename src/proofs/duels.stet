// Lemmas for duels.stet.
part of duels

proof fn splits_at(labels: [u16], ends: [Size], end: Int) {
  require 0 < end <= labels.size, any each in ends { each == end }
  require every member, label in labels { label == ends.count(each => each <= member) }
  claim labels.count(label => label <= labels[end - 1]) == end
}

proof fn keeps_split(duel: Duel, shuffle: [u16], labels: [u16]) {
  require duel.is_split_by(labels), is_permutation(shuffle, labels)
  claim duel.is_split_by(shuffle)
}

proof fn is_in_a_piece(pieces: [List<Size>], at: Size) {
  require pieces.flat_map(piece => piece).has(at)
  claim any piece in pieces { piece.has(at) }
}
