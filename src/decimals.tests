fn expect_as_to_fixed(x: F64) {
  var out = ""
  add_one_place(edit out, x)
  out.push(' ')
  add_up_to_three_places(edit out, x)
  expect out == "{x.to_fixed(1)} {x.to_fixed(3).without_trailing_zeros()}"
}

test "any float is written as to_fixed writes it" (x: F64) { expect_as_to_fixed(x) }

test "a float at or near a tie is written as to_fixed writes it" (count: u32) {
  for parts in [16.0, 20.0, 2000.0, 3.0] { expect_as_to_fixed(F64(count) / parts) }
}
