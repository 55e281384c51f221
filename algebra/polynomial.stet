// Polynomials over the field. Each is a list of its coefficients, lowest power first, and the last
// of them isn't 0. A polynomial is monic if that last coefficient is 1.

import ./field { Element }

pub fn evaluate(polynomial: [Element], x: Element) -> Element {
  var value: Element = 0
  for coefficient in reverse polynomial { value = field.add(field.multiply(value, x), coefficient) }
  value
}

pub data Division { quotient: List<Element>, remainder: List<Element> }

pub fn divide(take dividend: List<Element>, divisor: [Element]) -> Division {
  require is_monic(divisor)

  degree = divisor.size - 1
  if dividend.size <= degree { return Division { quotient: [], remainder: dividend } }

  // Each step of this long division leaves a term of the quotient in place of the one it cancels.
  for shift in reverse 0..dividend.size - degree {
    add_multiple(edit dividend[shift..], divisor[..degree], field.negate(dividend[shift + degree]))
  }

  quotient = dividend.split_off(degree)
  while dividend.last() == 0 { _ = dividend.pop() }
  Division { quotient, remainder: dividend }
}

// Adds factor times the terms to the start of the total.
pub fn add_multiple(edit total: [Element], terms: [Element], factor: Element) {
  require terms.size <= total.size

  for at, term in terms {
    total[at] = field.add(total[at], field.multiply(term, factor))
  }
}

// Returns the roots in no particular order, or none unless there are as many as the degree.
pub fn distinct_roots(polynomial: [Element]) -> List<Element>? {
  require is_monic(polynomial)

  // Every element is a root of x^prime - x, just once, so the polynomial has to divide that.
  if polynomial.size > 2 and power_modulo([0, 1], field.prime, polynomial) != [0, 1] { return none }

  var roots = List<Element>()
  var factors: List<List<Element>> = [polynomial]
  while factors.pop() is some(factor) {
    match factor {
      [_] => {}
      [constant, _] => roots.push(field.negate(constant))
      else => {
        part = proper_factor(factor)
        factors.push(divide(factor, part).quotient)
        factors.push(part)
      }
    }
  }

  roots
}

// Returns a factor that has some but not all of the polynomial's roots, which must be distinct.
//
// This is Cantor and Zassenhaus's method. The roots of (x + shift)^((prime - 1) / 2) - 1 are the x
// for which x + shift is a nonzero square, so half of all shifts separate any two roots.
fn proper_factor(polynomial: [Element]) -> List<Element> {
  var shift: Element = 0
  loop {
    var squares = power_modulo([shift, 1], field.prime / 2, polynomial)
    if squares.size > 1 {
      squares[0] = field.subtract(squares[0], 1)
      factor = greatest_common_divisor(polynomial, squares)
      if factor.size > 1 { return factor }
    }

    shift = field.add(shift, 1)
  }
}

fn greatest_common_divisor(take a: List<Element>, take b: List<Element>) -> List<Element> {
  require is_monic(a)

  while b.last() is some(leading) {
    monic = multiply(b, [field.inverse(leading)])
    b = divide(a, monic).remainder
    a = monic
  }

  a
}

fn power_modulo(base: [Element], exponent: i128, modulus: [Element]) -> List<Element> {
  var power: List<Element> = [1]
  for bit in reverse 0..127 {
    power = multiply(power, power)
    if ((exponent >> bit) & 1) == 1 { power = multiply(power, base) }
    power = divide(power, modulus).remainder
  }

  power
}

fn multiply(a: [Element], b: [Element]) -> List<Element> {
  if a.is_empty() or b.is_empty() { return [] }
  var product = List<Element>.filled(a.size + b.size - 1, 0)
  for shift, coefficient in b { add_multiple(edit product[shift..], a, coefficient) }
  product
}

fn is_monic(polynomial: [Element]) -> Bool { polynomial.last() == 1 }
