test "a wing whose products could overflow is refused" {
  // Three coordinates take a strip of sums, two of y and two of x.
  var strips = List<Duos>.filled(5, [0; 2 * panel_size])
  expect all_fit(strips, 3)

  (strips[0][94], strips[3][94]) = (32_767, 32_767)
  (strips[0][95], strips[1][95]) = (32_767, 32_767)
  expect all_fit(strips, 3)

  (strips[2][94], strips[4][94]) = (363, 363)
  expect not all_fit(strips, 3)

  (strips[2][94], strips[4][94]) = (362, 362)
  expect all_fit(strips, 3)
}
