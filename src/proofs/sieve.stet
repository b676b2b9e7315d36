// Lemmas for sieve.stet.
part of sieve

proof fn sets_both_bytes(bits: u16, number: u16, member: Int) {
  require 0 <= member < group_size, number < 1 << member, bits == 0x0100 + 0x0202 * number
  claim bits | (u16(0x0202) << member) == bits + 0x0202 * (1 << member)
}
