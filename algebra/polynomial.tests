fn with_roots(roots: [Element]) -> List<Element> {
  var product: List<Element> = [1]
  for root in roots { product = multiply(product, [field.negate(root), 1]) }
  product
}

expect evaluate([1, 2, 3], 10) == 321
expect divide([7, 5, 1], [2, 1]) == Division { quotient: [3, 1], remainder: [1] }
expect divide([7], [2, 1]) == Division { quotient: [], remainder: [7] }
expect divide([7, 0], [0, 0, 1]) == Division { quotient: [], remainder: [7] }

type FewElements = List<Element> where it.size <= 6

test "the roots of a product of distinct factors are found" (elements: FewElements) {
  roots = Set.of(elements).keys()
  expect distinct_roots(with_roots(roots))?.sorted() == roots.sorted()
}

test "roots are found even if the first 43 shifts don't separate them" {
  roots: List<Element> = [1_822_584, 2_702_023]
  expect distinct_roots(with_roots(roots))?.sorted() == roots.sorted()
}

test "a repeated root is refused" {
  repeated: Element = each(0, 1, field.prime - 1)
  expect distinct_roots(with_roots([repeated, repeated])) is none
  expect distinct_roots(with_roots([repeated, 7, repeated])) is none
}

test "a factor with no roots is refused" {
  // The prime is 3 modulo 4, so -1 has no square root.
  expect distinct_roots([1, 0, 1]) is none
  expect distinct_roots(multiply([1, 0, 1], with_roots([4, 5]))) is none
}
