import big { Integer }
import random

const edges: List<Element> = [
  0,
  1,
  2,
  (1 << 63) - 1,
  1 << 63,
  (1 << 64) - 1,
  1 << 64,
  prime / 2,
  prime / 2 + 1,
  prime - (1 << 64),
  prime - 2,
  prime - 1,
]

fn reduced(number: Integer) -> i128? {
  division = try number.div_rem_floor(Integer.from_i128(prime))
  division.remainder.to_i128()
}

fn matches_big_integers(a: Element, b: Element) -> Bool {
  (big_a, big_b) = (Integer.from_i128(a), Integer.from_i128(b))
  reduced(big_a.add(big_b)) == add(a, b)
    and reduced(big_a.sub(big_b)) == subtract(a, b)
    and reduced(big_a.mul(big_b)) == multiply(a, b)
}

test "arithmetic matches big integers where a carry could be lost" {
  expect matches_big_integers(each(edges), each(edges))
}

test "arithmetic matches big integers on random elements" {
  var rng = random.new(1)
  elements = List.filled_by(500, _ => reduce(rng.next(), rng.next()))
  for at in 1..elements.size { expect matches_big_integers(elements[at - 1], elements[at]) }
}

test "an element times its inverse is 1" (a: Element) {
  if a != 0 { expect multiply(a, inverse(a)) == 1 }
}

test "a signed number reads back" (number: Int) {
  expect to_signed(from_signed(number)) == number
  expect to_signed(negate(from_signed(number))) == -i128(number)
}
