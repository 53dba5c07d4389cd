// Facts about √2, on which the proofs about exact numbers rest.
part of surd

// What follows from two comparisons in a row.
pub proof fn chain(x: Value, y: Value, z: Value) {
  claim if x.is_below(y) { x.is_at_most(y) }
  claim if y.is_below(z) { y.is_at_most(z) }
  claim if x.is_at_most(y) and y.is_at_most(z) {
    x.is_at_most(z) and x.is_below(z) == (x.is_below(y) or y.is_below(z))
  }

  one_is_lower(x, y)
  (first, second) = (y.minus(x), z.minus(y))
  sum_is_positive(first.halves, first.root_halves, second.halves, second.root_halves)
}

pub proof fn doubling_keeps_order(x: Value, y: Value) {
  claim x.plus(x).is_below(y.plus(y)) == x.is_below(y)
  claim y.plus(y).is_below(x.plus(x)) == y.is_below(x)
  claim x.is_at_most(x) and (x.is_at_most(y) or y.is_at_most(x))
}

// (a + b√2) · √2 is 2b + a√2.
pub proof fn times_root_two_is_positive(a: Int, b: Int) {
  require is_positive(a, b)
  claim is_positive(2 * b, a)
}

pub proof fn one_is_lower(x: Value, y: Value) {
  claim if x == y { not x.is_below(y) } else { x.is_below(y) != y.is_below(x) }

  root_two_is_irrational((y.halves - x.halves).abs(), (y.root_halves - x.root_halves).abs())
}

// A smaller solution can be made from any solution, so there is none.
proof fn root_two_is_irrational(a: Int, b: Int) {
  require a >= 0, b >= 0
  claim if a * a == 2 * b * b { a == 0 and b == 0 }
  decreases b

  if b > 0 and a * a == 2 * b * b { root_two_is_irrational(2 * b - a, a - b) }
}

// This is what makes the order transitive.
proof fn sum_is_positive(a: Int, b: Int, c: Int, d: Int) {
  claim if is_positive(a, b) and is_positive(c, d) { is_positive(a + c, b + d) }

  if not is_positive(a, b) or not is_positive(c, d) { return }
  if (a > 0 and b >= 0) or (c > 0 and d >= 0) { return }  // Those only add to the other number.
  if a > 0 and c > 0 {
    wholes_outweigh(a, -b, c, -d)
  } else if a <= 0 and c <= 0 {
    roots_outweigh(-a, b, -c, d)
  } else if a > 0 {
    mixed_sum_is_positive(a, -b, -c, d)
  } else {
    mixed_sum_is_positive(c, -d, -a, b)
  }
}

// If a > b√2 and d√2 > c, then a + d√2 > c + b√2.
proof fn mixed_sum_is_positive(a: Int, b: Int, c: Int, d: Int) {
  require a >= 0, b >= 0, c >= 0, d >= 0, a * a > 2 * b * b, 2 * d * d > c * c
  claim is_positive(a - c, d - b)

  if a > c and b > d { roots_outweigh(c, d, a - c, b - d) }
  if a <= c and d > b { wholes_outweigh(a, b, c - a, d - b) }
}

// If a > b√2 and c ≥ d√2, then a + c > (b + d)√2.
proof fn wholes_outweigh(a: Int, b: Int, c: Int, d: Int) {
  require a >= 0, b >= 0, c >= 0, d >= 0
  claim if a * a > 2 * b * b and c * c >= 2 * d * d { (a + c) * (a + c) > 2 * (b + d) * (b + d) }

  product_grows(2 * b * b, 2 * d * d, a * a, c * c)
}

// If b√2 > a and d√2 ≥ c, then (b + d)√2 > a + c.
proof fn roots_outweigh(a: Int, b: Int, c: Int, d: Int) {
  require a >= 0, b >= 0, c >= 0, d >= 0
  claim if 2 * b * b > a * a and 2 * d * d >= c * c { 2 * (b + d) * (b + d) > (a + c) * (a + c) }

  product_grows(a * a, c * c, 2 * b * b, 2 * d * d)
  squares_keep_order(a * c, 2 * b * d)
}

proof fn squares_keep_order(x: Int, y: Int) {
  require x >= 0, y >= 0
  claim if x * x <= y * y { x <= y }
}
