// Polynomials over the field. Each is a list of its coefficients, lowest power first, and the last
// of them isn't 0. A polynomial is monic if that last coefficient is 1.

must not panic

import ./field { Element }

pub fn evaluate(polynomial: [Element], x: Element) -> Element {
  var value: Element = 0
  for coefficient in reverse polynomial { value = field.add(field.multiply(value, x), coefficient) }
  value
}

pub data Division { quotient: List<Element>, remainder: List<Element> }

pub fn divide(take dividend: List<Element>, divisor: [Element]) -> Division {
  require is_monic(divisor)
  claim result.remainder.size < divisor.size and result.remainder.last() != 0
  claim result.quotient.size == max(0, old dividend.size - divisor.size + 1)
  claim result.quotient.is_empty() or result.quotient.last() == (old dividend).last()

  degree = min(divisor.size - 1, dividend.size)

  // Each step of this long division leaves a term of the quotient in place of the one it cancels.
  for shift in reverse 0..dividend.size - degree {
    add_multiple(edit dividend[shift..], divisor[..degree], field.negate(dividend[shift + degree]))
  }

  quotient = dividend.split_off(degree)
  while dividend.last() == 0 { _ = dividend.pop() }
  Division { quotient, remainder: dividend }
}

// Adds factor times the terms to the start of the total.
pub fn add_multiple(edit total: [Element], terms: [Element], factor: Element) {
  require terms.size <= total.size
  claim every at in terms.size..total.size { total[at] == (old total)[at] }

  for at, term in terms {
    total[at] = field.add(total[at], field.multiply(term, factor))
  }
}

// Returns the roots in no particular order, or none unless there are as many as the degree.
pub fn distinct_roots(polynomial: [Element]) -> List<Element>? {
  require is_monic(polynomial)
  claim terminates
  claim if result is some(roots) { roots.size == polynomial.size - 1 }
  claim if polynomial.size <= 2 { result is not none }

  // Every element is a root of x^prime - x, just once, so the polynomial has to divide that.
  if polynomial.size > 2 and power_modulo([0, 1], field.prime, polynomial) != [0, 1] { return none }

  var roots = List<Element>()
  var factors: List<List<Element>> = [polynomial]
  while factors.pop() is some(factor) {
    invariant every pending in factors { is_monic(pending) }
    invariant roots.size + factors.sum(pending => pending.size - 1) == polynomial.size - 1
    invariant polynomial.size > 2 or every pending in factors { pending.size <= 2 }

    // A factor of degree d takes 2d - 1 passes to split into its roots.
    decreases factors.sum(pending => max(1, 2 * (pending.size - 1) - 1))

    match factor {
      [_] => {}
      [constant, _] => roots.push(field.negate(constant))
      else => {
        part = try proper_factor(factor)
        factors.push(divide(factor, part).quotient)
        factors.push(part)
      }
    }
  }

  roots
}

// Returns a factor that has some but not all of the polynomial's roots, which must be distinct.
//
// This is Cantor and Zassenhaus's method. The roots of (x + shift)^((prime - 1) / 2) - 1 are the x
// for which x + shift is a nonzero square, so half of all shifts separate any two roots. That isn't
// proved, so the search has an end, which only a polynomial that can't be split would reach.
fn proper_factor(polynomial: [Element]) -> List<Element>? {
  require is_monic(polynomial)
  claim if result is some(factor) { is_monic(factor) and 1 < factor.size < polynomial.size }

  for shift in 0..field.prime {
    var squares = power_modulo([shift, 1], field.prime / 2, polynomial)
    if squares.size > 1 {
      squares[0] = field.subtract(squares[0], 1)
      factor = greatest_common_divisor(polynomial, squares)
      if factor.size > 1 { return factor }
    }
  }

  none
}

fn greatest_common_divisor(take a: List<Element>, take b: List<Element>) -> List<Element> {
  require is_monic(a) and b.last() != 0
  claim is_monic(result) and (old b.is_empty() or result.size <= old b.size)

  while b.pop() is some(leading) {
    invariant is_monic(a) and b.last() != 0
    decreases b.size

    // Writing the leading 1 directly makes this monic without relying on `inverse` being right.
    monic = multiply(b, [field.inverse(leading)]) + [1]
    b = divide(a, monic).remainder
    a = monic
  }

  a
}

fn power_modulo(base: [Element], exponent: i128, modulus: [Element]) -> List<Element> {
  require is_monic(modulus)
  claim result.size < modulus.size and result.last() != 0

  var power: List<Element> = [1]
  for bit in reverse 0..127 {
    power = multiply(power, power)
    if ((exponent >> bit) & 1) == 1 { power = multiply(power, base) }
    power = divide(power, modulus).remainder
  }

  power
}

fn multiply(a: [Element], b: [Element]) -> List<Element> {
  if a.is_empty() or b.is_empty() { return [] }
  var product = List<Element>.filled(a.size + b.size - 1, 0)
  for shift, coefficient in b { add_multiple(edit product[shift..], a, coefficient) }
  product
}

fn is_monic(polynomial: [Element]) -> Bool { polynomial.last() == 1 }
