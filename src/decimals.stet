// Appends numbers to a text as `F64.to_fixed` writes them, but without allocating.

// Appends `(tenths / 10).to_fixed(1)`.
pub inline fn add_tenths(edit out: Text, tenths: Size) {
  out.add_int(tenths / 10)
  out.push('.')
  add_digit(edit out, tenths)
}

// Appends `x.to_fixed(1)`.
pub inline fn add_one_place(edit out: Text, x: F64) {
  if nearest(x * 10.0) is some(tenths) {
    add_tenths(edit out, tenths)
  } else {
    out.add(x.to_fixed(1))
  }
}

// Appends `x.to_fixed(3).without_trailing_zeros()`.
pub fn add_up_to_three_places(edit out: Text, x: F64) {
  thousandths = nearest(x * 1000.0) else return out.add(x.to_fixed(3).without_trailing_zeros())
  out.add_int(thousandths / 1000)
  var fraction = thousandths % 1000
  if fraction > 0 { out.push('.') }
  for _ in 0..3 {
    if fraction == 0 { break }
    add_digit(edit out, fraction / 100)
    fraction = fraction % 100 * 10
  }
}

// Appends a number's last digit.
pub inline fn add_digit(edit out: Text, number: Size) { out.push('0' + u8(number % 10)) }

// Returns the whole number that's nearest to a product. It's none if that's negative or huge, or if
// it's halfway, since the rounding of the product may then have hidden which side it was on.
inline fn nearest(product: F64) -> Size? {
  whole = try product.to_int(0, 1 << 50)
  fraction = product - F64(whole)
  if product.bits() >> 63 == 1 or fraction == 0.5 { none } else { whole + Int(fraction > 0.5) }
}
