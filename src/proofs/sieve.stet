// Lemmas for sieve.stet.
part of sieve

proof fn sets_both_bytes(bits: u16, number: u16, place: Int) {
  require 0 <= place < quintet_size, number < 1 << place, bits == 0x0100 + 0x0202 * number
  claim bits | (u16(0x0202) << place) == bits + 0x0202 * (1 << place)
}
