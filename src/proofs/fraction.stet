// The laws of fractions that other modules' proofs use.
part of fraction

pub proof fn order_is_transitive(low: Ratio, middle: Ratio, high: Ratio) {
  claim if low.is_at_most(middle) and middle.is_at_most(high) { low.is_at_most(high) }
}

pub proof fn equality_is_transitive(a: Ratio, b: Ratio, c: Ratio) {
  claim if a.equals(b) and b.equals(c) { a.equals(c) }
}

pub proof fn sum_keeps_order(a: Ratio, b: Ratio, c: Ratio, d: Ratio) {
  claim if a.is_at_most(c) and b.is_at_most(d) { a.plus(b).is_at_most(c.plus(d)) }
}

// Equal numbers have equal sums, whatever terms they're in.
pub proof fn sum_of_equals(a: Ratio, b: Ratio, c: Ratio, d: Ratio) {
  require a.equals(c), b.equals(d)
  claim every total: Ratio {
    if total.equals(a.plus(b)) { total.equals(c.plus(d)) }
  }
}

pub proof fn product_of_equals(a: Ratio, b: Ratio, c: Ratio, d: Ratio) {
  require a.equals(c), b.equals(d)
  claim every product: Ratio {
    if product.equals(a.times(b)) { product.equals(c.times(d)) }
  }
}

pub proof fn quotient_of_equals(a: Ratio, b: Ratio, c: Ratio, d: Ratio) {
  require a.equals(c), b.equals(d), d.top > 0
  claim every quotient: Ratio {
    if quotient.times(b).equals(a) { quotient.equals(c.over(d)) }
  }

  prove every quotient: Ratio {
    if quotient.times(b).equals(a) { quotient.equals(c.over(d)) }
  } by {
    equality_is_transitive(quotient.times(d), a, c)
  }
}
