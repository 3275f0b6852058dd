// The laws of fractions that other modules' proofs use.
part of fraction

pub proof fn order_is_transitive(low: Ratio, middle: Ratio, high: Ratio) {
  claim if low.is_at_most(middle) and middle.is_at_most(high) { low.is_at_most(high) }
}

pub proof fn equality_is_transitive(a: Ratio, b: Ratio, c: Ratio) {
  claim if a.equals(b) and b.equals(c) { a.equals(c) }
}

pub proof fn sum_keeps_order(a: Ratio, b: Ratio, c: Ratio, d: Ratio) {
  claim if a.is_at_most(c) and b.is_at_most(d) { a.plus(b).is_at_most(c.plus(d)) }
}

// Equal numbers have equal sums, whatever terms they're in.
pub proof fn sum_of_equals(a: Ratio, b: Ratio, c: Ratio, d: Ratio) {
  require a.equals(c), b.equals(d)
  claim every total: Ratio {
    if total.equals(a.plus(b)) { total.equals(c.plus(d)) }
  }
}

pub proof fn product_of_equals(a: Ratio, b: Ratio, c: Ratio, d: Ratio) {
  require a.equals(c), b.equals(d)
  claim every product: Ratio {
    if product.equals(a.times(b)) { product.equals(c.times(d)) }
  }
}

pub proof fn quotient_of_equals(a: Ratio, b: Ratio, c: Ratio, d: Ratio) {
  require a.equals(c), b.equals(d), d.top > 0
  claim every quotient: Ratio {
    if quotient.times(b).equals(a) { quotient.equals(c.over(d)) }
  }

  prove every quotient: Ratio {
    if quotient.times(b).equals(a) { quotient.equals(c.over(d)) }
  } by {
    equality_is_transitive(quotient.times(d), a, c)
  }
}

// Scaling a number scales any multiple of it.
pub proof fn product_scales(before: Ratio, after: Ratio, multiplier: Ratio, factor: Ratio) {
  require after.equals(before.times(factor))
  claim after.times(multiplier).equals(before.times(multiplier).times(factor))
}

pub proof fn sum_scales(a: Ratio, scaled_a: Ratio, b: Ratio, scaled_b: Ratio, factor: Ratio) {
  require scaled_a.equals(a.times(factor)), scaled_b.equals(b.times(factor))
  claim scaled_a.plus(scaled_b).equals(a.plus(b).times(factor))
}

// It makes no difference what terms the two figures are in.
pub proof fn equals_scale(
  before: Ratio,
  after: Ratio,
  same_before: Ratio,
  same_after: Ratio,
  factor: Ratio,
) {
  require same_before.equals(before), same_after.equals(after), after.equals(before.times(factor))
  claim same_after.equals(same_before.times(factor))

  equality_is_transitive(same_after, after, before.times(factor))
}
