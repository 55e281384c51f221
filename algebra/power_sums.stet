// The power sums of some weighted points are the sums of weight * point^n, for n = 0, 1, 2 and so
// on. The first 2k of them determine any k points and their weights, as in a Reed-Solomon code.

must not panic

import ./field { Element }
import ./polynomial

pub data Term { point: u64, weight: Element }

pub fn add(edit sums: [Element], term: Term) {
  claim every n in 0..sums.size {
    sums[n] == field.residue((old sums)[n] + term.weight * power(term.point, n))
  }

  var addend = term.weight
  for at, edit sum in sums {
    invariant addend == field.residue(term.weight * power(term.point, at))

    sum = field.add(sum, addend)
    addend = field.scale(addend, term.point)
  }
}

// Returns the only list of at most sums.size / 2 terms that has these sums, if there is one. A
// longer list may have the same sums, so the caller has to check the answer in some other way.
pub fn solve(sums: [Element]) -> List<Term>? {
  claim terminates
  claim if result is some(terms) { terms.size <= sums.size / 2 }
  claim (result is some(terms) and terms.is_empty()) == every sum in sums { sum == 0 }

  locator = shortest_recurrence(sums)
  if locator.size - 1 > sums.size / 2 { return none }

  var terms = List<Term>()
  for root in try polynomial.distinct_roots(locator) {
    terms.push(Term { point: try u64.of(root), weight: try weight_at(root, locator, sums) })
  }

  terms
}

// Returns the characteristic polynomial of the shortest linear recurrence that the sums follow. Its
// roots are the points. This is the Berlekamp-Massey algorithm.
fn shortest_recurrence(sums: [Element]) -> List<Element> {
  claim result.last() == 1
  claim (result.size == 1) == every sum in sums { sum == 0 }

  // Both recurrences have their highest power first. `previous` is the last one that was too short.
  var current: List<Element> = [1], previous: List<Element> = [1]
  var previous_error_at = -1, previous_error_inverse: Element = 1
  for at in 0..sums.size {
    invariant current.first() == 1 and current.size <= at + 1
    invariant -1 <= previous_error_at < at and 1 <= previous.size <= previous_error_at + 2

    // The recurrence first grows at the first sum that isn't 0.
    invariant (current.size == 1) == every n in 0..at { sums[n] == 0 }

    var error: Element = 0
    for back, coefficient in current {
      invariant if current.size == 1 {
        error == if back == 0 { 0 } else { sums[at] }
      }

      error = field.add(error, field.multiply(coefficient, sums[at - back]))
    }

    if error == 0 { continue }

    // A multiple of the previous recurrence, lined up with this sum, cancels the error.
    shift = at - previous_error_at
    factor = field.negate(field.multiply(error, previous_error_inverse))
    var corrected = copy current
    corrected.grow_to(shift + previous.size, 0)
    polynomial.add_multiple(edit corrected[shift..], previous, factor)
    if corrected.size > current.size {
      previous = current
      previous_error_at = at
      previous_error_inverse = field.inverse(error)
    }

    current = corrected
  }

  current.reversed()
}

// `others` is 0 at every point but this one, so combining the sums by its coefficients leaves just
// weight * others(point). If it's 0 here too, the point is a repeated root, which has no weight.
fn weight_at(point: Element, locator: [Element], sums: [Element]) -> Element? {
  require locator.size - 1 <= sums.size

  others = polynomial.divide(locator, [field.negate(point), 1]).quotient
  divisor = polynomial.evaluate(others, point)
  if divisor == 0 { return none }

  var total: Element = 0
  for power, coefficient in others {
    total = field.add(total, field.multiply(coefficient, sums[power]))
  }

  field.multiply(total, field.inverse(divisor))
}

pub spec fn power(base: Int, exponent: Int) -> Int {
  if exponent <= 0 { 1 } else { power(base, exponent - 1) * base }
}
