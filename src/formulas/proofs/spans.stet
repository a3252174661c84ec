// Lemmas for spans.stet.

part of spans

proof fn spans_are_runs(spans: [Span], canceled: [Run]) {
  require spans.size == canceled.size
  require every i, run in canceled {
    spans[i].after == run.after and spans[i].last == run.last and spans[i].power == run.power
  }

  claim every n: Int { power_in(spans, n) == power_in_runs(canceled, n) }
  claim every prime: Int {
    exponent_in(spans, prime) == exponent_in_runs(canceled, prime)
  }

  if spans.size > 0 { spans_are_runs(spans[1..], canceled[1..]) }
}

proof fn powers_are_scaled(spans: [Span], scaled: [Span], power: Int) {
  require scaled.size == spans.size
  require every i, span in spans {
    scaled[i].after == span.after
      and scaled[i].last == span.last
      and scaled[i].power == power * span.power
  }

  claim every n: Int { power_in(scaled, n) == power * power_in(spans, n) }
  claim every prime: Int {
    exponent_in(scaled, prime) == power * exponent_in(spans, prime)
  }

  if spans.size > 0 { powers_are_scaled(spans[1..], scaled[1..], power) }
}

proof fn one_run_has_it(canceled: [Run], n: Int) {
  require runs.are_apart(canceled)
  claim power_in_runs(canceled, n) == 0 or any run in canceled {
    run.after < n <= run.last and run.power == power_in_runs(canceled, n)
  }

  if canceled.size > 0 { one_run_has_it(canceled[..canceled.size - 1], n) }
}

proof fn product_is_within(factor: Int, power: Int, weight: Int) {
  claim if power.abs() <= weight { (factor * power).abs() <= weight * factor.abs() }
}

pub proof fn larger_prime_is_absent(spans: [Span], prime: Int) {
  require prime >= 2, every span in spans { span.last < prime }
  claim exponent_in(spans, prime) == 0

  if spans.size == 0 { return }
  larger_prime_is_absent(spans[1..], prime)
  valuation.first_factors_are_counted(spans[0].after, prime)
}
