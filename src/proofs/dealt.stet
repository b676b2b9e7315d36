// Lemmas for dealt.stet.
part of dealt

proof fn clears_one(mask: u64) {
  require mask != 0
  claim masks.clear_first_set_bit(mask).count_ones() == mask.count_ones() - 1
}

proof fn parts_of_mask(wanted: u32, reaches: u32, misses: u32) {
  claim (wanted & reaches).count_ones() + (wanted & ~reaches & ~misses).count_ones()
    <= wanted.count_ones()
  claim every k in 0..width {
    if has_bit(wanted & ~reaches & ~misses, k) { has_bit(wanted, k) }
  }
}

proof fn wants_each_once(dealt: Dealt) {
  claim range_list(0, vectors).sum(v => dealt.wanted[v].count_ones()) == dealt.end - dealt.first

  prove every v in 0..vectors {
    dealt.wanted[v].count_ones()
      == (dealt.end - dealt.first + 15 - 2 * v) / 16 + (dealt.end - dealt.first + 14 - 2 * v) / 16
  } by {
    wanted_in_vector(dealt.wanted[v], v, dealt.end - dealt.first)
  }
}

proof fn wanted_in_vector(wanted: u32, v: Int, count: Int) {
  require 0 <= v < vectors, 0 <= count <= deck_size
  require every k in 0..32 { has_bit(wanted, k) == (k % 16 * 16 + 2 * v + k / 16 < count) }
  claim wanted.count_ones() == (count + 15 - 2 * v) / 16 + (count + 14 - 2 * v) / 16
}
