import ./shuffles

test "a doubt's number is that of the shuffle in its lane" {
  (number, plan) = (each(0, 1), Plan { shuffles: each(300, 512), seed: 3 })
  labels: List<u16> = List.filled_by(9, colony => u16(colony))
  dealt = Dealt.of(labels, number, plan)
  var seen = List<u32>()
  for v in 0..vectors {
    for k in 0..width {
      var misses = [u32.max_value(); vectors]
      misses[v] ^= 1 << k
      doubts = dealt.count([0; vectors], misses).doubts
      seen.extend(doubts)
      if doubts.is_empty() { continue }
      again = shuffles.gathered(labels.map(label => Size(label)), plan, doubts)
      expect again.map(row => row[0]) == dealt.levels.map(row => Size(row[v][k]))
    }
  }

  expect seen.sorted() == List.filled_by(dealt.end - dealt.first, at => u32(256 * number + at))
}
