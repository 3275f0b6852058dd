// The laws of fractions that other modules' proofs use.
part of fraction

pub proof fn order_is_transitive(low: Ratio, middle: Ratio, high: Ratio) {
  claim if low.is_at_most(middle) and middle.is_at_most(high) { low.is_at_most(high) }

  scaling_keeps_order(low.top * middle.bottom, middle.top * low.bottom, high.bottom)
  scaling_keeps_order(middle.top * high.bottom, high.top * middle.bottom, low.bottom)
  scaling_keeps_order(low.top * high.bottom, high.top * low.bottom, middle.bottom)
}

pub proof fn sum_keeps_order(a: Ratio, b: Ratio, c: Ratio, d: Ratio) {
  claim if a.is_at_most(c) and b.is_at_most(d) { a.plus(b).is_at_most(c.plus(d)) }

  scaling_keeps_order(a.top * c.bottom, c.top * a.bottom, b.bottom * d.bottom)
  scaling_keeps_order(b.top * d.bottom, d.top * b.bottom, a.bottom * c.bottom)
}

// Equal numbers have equal sums, whatever terms they're in.
pub proof fn sum_of_equals(a: Ratio, b: Ratio, c: Ratio, d: Ratio) {
  require a.equals(c), b.equals(d)
  claim every total: Ratio {
    if total.equals(a.plus(b)) { total.equals(c.plus(d)) }
  } by {
    sum_keeps_order(a, b, c, d)
    sum_keeps_order(c, d, a, b)
    order_is_transitive(total, a.plus(b), c.plus(d))
    order_is_transitive(c.plus(d), a.plus(b), total)
  }
}
