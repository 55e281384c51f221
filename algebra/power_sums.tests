import random

fn sums_of(terms: [Term], size: Size) -> List<Element> {
  var sums = List<Element>.filled(size, 0)
  for term in terms { add(edit sums, term) }
  sums
}

fn is_recovered(terms: [Term], size: Size) -> Bool {
  solve(sums_of(terms, size))?.sorted_by(term => term.point) == terms.sorted_by(term => term.point)
}

expect sums_of([Term { point: 2, weight: 1 }, Term { point: 10, weight: 3 }], 3) == [4, 32, 304]

type FewTerms = List<Term> where it.size <= 5

test "terms are recovered from twice as many sums, or more" (drawn: FewTerms) {
  var terms = drawn.filter(term => term.weight != 0).sorted_by(term => term.point)
  terms.dedup_by(term => term.point)
  expect is_recovered(terms, 2 * terms.size)
  expect is_recovered(terms, 12)
}

test "many terms are recovered, with points and weights of full width" {
  var rng = random.new(1)
  terms = List.filled_by(40, _ => Term {
    point: rng.next(),
    weight: field.scale(field.prime / 3, rng.next()),
  })

  expect is_recovered(terms, 80)
}

test "terms are recovered when the early sums are 0, or a point is" {
  weights = [each(-1..=1), each(-3, 0, 3), each(-3, 0, 3), each(-1..=1)]
  terms = List.filled_by(4, at => Term { point: u64(at), weight: field.from_signed(weights[at]) })
  expect is_recovered(terms.filter(term => term.weight != 0), 8)
}

test "sums that no short list of terms has are refused" {
  expect solve([0, 0, 0, 1]) is none  // The recurrence is too long.
  expect solve([0, 1, 2, 3]) is none  // The root 1 is repeated.
  expect solve([1, 1 << 64]) is none  // The point doesn't fit in 64 bits.
}

expect weight_at(1, [1, field.prime - 2, 1], [0, 1, 2, 3]) is none  // The root 1 is repeated.

// A sketch that's read from outside may hold any sums at all.
test "whatever is solved has the sums that were given" {
  signed = [each(-1..=2), each(-1..=2), each(0, 1, 2, 4), each(0, 1, 2, 8)]
  sums = signed.map(sum => field.from_signed(sum))
  if solve(sums) is some(terms) {
    expect sums_of(terms, 4) == sums and terms.all(term => term.weight != 0)
  }
}

// Random sums would nearly all be refused at once, so these start from real ones.
test "whatever is solved after one sum is changed still has the sums that were given" (
  drawn: FewTerms,
  changed: u8,
  change: Element,
) {
  var sums = sums_of(drawn, 6)
  sums[changed % 6] = field.add(sums[changed % 6], change)
  if solve(sums) is some(terms) { expect sums_of(terms, 6) == sums }
}
