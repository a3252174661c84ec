// Times the package on large formulas. The argument is n, which is 10,000,000 by default.

import big
import factorials { binomial, factorial }

const no_limit = Int.max_value()

fn time(name: Str, work: fn() -> Text fails factorials.Problem) {
  start = Clock.monotonic()
  outcome = work()
  Console.print(
    "{name.pad_end(34)} {"{(Clock.monotonic() - start).ms()} ms".pad_start(9)}   {outcome}"
  )
}

fn size_of(n: big.Integer) -> Text { "{n.magnitude.bit_length().with_commas()} bits" }

fn main() -> u8 {
  n = if Env.args().first() is some(arg) { arg.to_int() else 0 } else { 10_000_000 }
  if not 100 <= n <= 1 << 40 {
    Log.line("n has to be a number from 100 to 2^40")
    return 2
  }

  time("n!", () => size_of(factorial(n).expand(no_limit)))
  time("C(2n, n)", () => size_of(binomial(2 * n, n).expand(no_limit)))
  time("C(10^12, n / 10)", () => size_of(binomial(10.pow(12), n / 10).expand(no_limit)))
  time("C(10^18, n / 100)", () => size_of(binomial(10.pow(18), n / 100).expand(no_limit)))
  time("C(200n, 100n) mod 2^61 - 1", () => "{binomial(200 * n, 100 * n).remainder((1 << 61) - 1)}")

  m = n / 100
  time("1! 2! … m!, mod 2^61 - 1", () => {
    "{factorials.ratio(List.filled_by(m, k => k + 1), []).remainder((1 << 61) - 1)}"
  })

  time("sum of C(m, k)^3", () => {
    terms = List.filled_by(m + 1, k => binomial(m, k).pow(3))
    size_of(factorials.sum(terms, no_limit).expand(no_limit))
  })

  time("sum of 1 / k!, up to m", () => {
    terms = List.filled_by(m + 1, k => factorial(k).pow(-1))
    size_of(factorials.sum(terms, no_limit).expand_fraction(no_limit).numerator)
  })

  time("C(50, 25), m times", () => {
    var bits = 0
    for _ in 0..m { bits += binomial(50, 25).expand(64).magnitude.bit_length() }
    "{bits.with_commas()} bits"
  })

  0
}
