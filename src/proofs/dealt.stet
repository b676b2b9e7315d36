// Lemmas for dealt.stet.
part of dealt

proof fn clears_one(mask: u64) {
  require mask != 0
  claim masks.clear_first_set_bit(mask).count_ones() == mask.count_ones() - 1
}

proof fn wants_each_once(dealt: Dealt) {
  claim range_list(0, vectors).sum(v => dealt.wanted[v].count_ones()) == dealt.end - dealt.first

  prove every v in 0..vectors {
    dealt.wanted[v].count_ones()
      == (dealt.end - dealt.first + 15 - 2 * v) / 16 + (dealt.end - dealt.first + 14 - 2 * v) / 16
  }
}
