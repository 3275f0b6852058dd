// The laws of fractions that other modules' proofs use.
part of fraction

pub proof fn order_is_transitive(low: Ratio, middle: Ratio, high: Ratio) {
  claim if low.is_at_most(middle) and middle.is_at_most(high) { low.is_at_most(high) }
}

pub proof fn sum_keeps_order(a: Ratio, b: Ratio, c: Ratio, d: Ratio) {
  claim if a.is_at_most(c) and b.is_at_most(d) { a.plus(b).is_at_most(c.plus(d)) }
}

// Equal numbers have equal sums, whatever terms they're in.
pub proof fn sum_of_equals(a: Ratio, b: Ratio, c: Ratio, d: Ratio) {
  require a.equals(c), b.equals(d)
  claim every total: Ratio {
    if total.equals(a.plus(b)) { total.equals(c.plus(d)) }
  }
}
