// Arithmetic modulo the prime 2^127 - 1.
//
// Sums in this field never overflow, so they don't depend on the order of their terms. It's wide
// enough that every 64-bit key is a different element.

pub const prime: i128 = 0x7fff_ffff_ffff_ffff_ffff_ffff_ffff_ffff
const low_63_bits: u64 = 0x7fff_ffff_ffff_ffff

pub type Element = i128 where 0 <= it < prime

// The element that an integer of any size stands for.
pub spec fn residue(number: Int) -> Int { (number % prime + prime) % prime }

pub fn from_signed(number: i128) -> Element {
  require -prime <= number < prime
  claim result == residue(number)

  if number < 0 { number + prime } else { number }
}

// Returns the integer nearest to 0 that an element stands for.
pub fn to_signed(a: Element) -> i128 {
  claim residue(result) == a and -(1 << 126) < result < 1 << 126

  if a > prime / 2 { a - prime } else { a }
}

pub fn add(a: Element, b: Element) -> Element {
  claim result == residue(a + b)

  reduce_unsigned(a +% b)
}

pub fn subtract(a: Element, b: Element) -> Element {
  claim result == residue(a - b)

  from_signed(a - b)
}

pub fn negate(a: Element) -> Element { subtract(0, a) }

// Multiplies by a 64-bit number, which takes less than half the work of `multiply`.
pub fn scale(a: Element, factor: u64) -> Element {
  claim result == residue(a * factor)

  // The mask changes nothing, but shows the compiler that the product needs no guard.
  (high, low) = (u64.wrap(a >> 64) & low_63_bits, u64.wrap(a))
  reduce(i128(high) * factor + low.mul_high(factor), low *% factor)
}

pub fn multiply(a: Element, b: Element) -> Element {
  claim result == residue(a * b)

  add(reduce(scale(a, u64(b >> 64)), 0), scale(a, u64.wrap(b)))
}

// By Fermat's little theorem, the inverse is a^(prime - 2).
pub fn inverse(a: Element) -> Element {
  require a != 0

  var power: Element = 1
  for bit in reverse 0..127 {
    power = multiply(power, power)
    if (((prime - 2) >> bit) & 1) == 1 { power = multiply(power, a) }
  }

  power
}

// Reduces high * 2^64 + low. Since 2^127 is 1 here, the bits from 127 up are added to the rest.
fn reduce(high: i128, low: u64) -> Element {
  require high >= 0
  claim result == residue(high * (1 << 64) + low)

  rest = ((high & low_63_bits) << 64) + low
  reduce_unsigned(rest +% (high >> 63))
}

// Reduces a sum that may have carried into the sign bit, which then stands for 2^127.
fn reduce_unsigned(sum: i128) -> Element {
  (high, low) = (u64.wrap(sum >> 64), u64.wrap(sum))
  upper = i128(high & low_63_bits) << 64

  // Nearly always, adding that bit to the low word can't carry or reach the prime.
  if low < 0xffff_ffff_ffff_fffe { return upper + i128(low + (high >> 63)) }

  from_signed(upper - prime + low + i128(high >> 63))
}

pub proof fn factor_may_be_reduced(start: Int, a: Int, b: Int) {
  claim residue(start + residue(a) * b) == residue(start + a * b)
}

pub proof fn shared_part_cancels(shared: Int, a: Int, b: Int) {
  claim residue(residue(shared + a) - residue(shared + b)) == residue(residue(a) - residue(b))

  difference_may_be_reduced(shared + a, shared + b)
  difference_may_be_reduced(a, b)
}

proof fn difference_may_be_reduced(a: Int, b: Int) {
  claim residue(residue(a) - residue(b)) == residue(a - b)
}
