# factorials
A Stet package that evaluates huge products and ratios of factorials. It cancels prime exponents first, and multiplies out only what remains. So `C(10^18, 3)` and the trailing zeros of `(10^18)!` come at once, and `10,000,000!` takes about a tenth of a second.

Add it to a project with `stet add PATH/TO/THIS/FOLDER local/factorials`.

```stet
import local/factorials { binomial, factorial, ratio }

fn main() {
  deals = ratio([52], [13, 13, 13, 13])  // This is 52! / (13! 13! 13! 13!).
  Console.print("{deals.expand(max_bits: 1000)}")  // 53644737765488792839237440000
  Console.print("{deals.remainder(1_000_000_007)}")  // 408022237
  Console.print("{factorial(1_000_000).trailing_zeros()}")  // 249998

  terms = List.filled_by(11, k => binomial(10, k).over(factorial(k)))
  total = factorials.sum(terms, max_bits: 1000)
  Console.print("{total.expand_fraction(max_bits: 1000)}")  // 234662231/3628800
}
```

demo/main.stet is a longer tour. Build it with `stet build demo/main.stet -o tmp/demo`, and run tmp/demo.

## Calls
| To | Call |
|-|-|
| Make a `Formula` | `factorial(n)`, `binomial(n, k)`, `ratio(above, below)`, `integer(n)` |
| Combine formulas | `a.times(b)`, `a.over(b)`, `a.pow(k)`, `product(formulas)` |
| See its primes | `exponent_of(prime)`, `prime_powers()`, `sign` |
| Ask about it without expanding it | `is_whole()`, `is_divisible_by(formula)`, `trailing_zeros(base = 10)`, `remainder(modulus)` |
| Multiply it out | `expand(max_bits)` gives a `big.Integer`, and `expand_fraction(max_bits)` a fraction in lowest terms |
| Add formulas | `sum(terms, max_bits)` gives a `shared_factor` and the `rest`, and has both ways to expand |

An expansion fails with `too_large` exactly when its value, or either side of its fraction, has more than `max_bits` bits. The limit of `sum` is on the numbers that it adds, once the shared factor is out. A fraction has no remainder or trailing zeros, and those calls fail with `not_whole`. factorials.stet describes each call and each failure. A negative n for a factorial, a modulus below 1, a base below 2 or a negative limit is the caller's mistake, and panics.

## Speed
These are from bench/main.stet, on a shared server with four cores, where times vary by about a factor of two.

| Work | n = 10^7 | n = 10^8 |
|-|-:|-:|
| Expand n! | 0.1 s | 1.5 s |
| Expand C(2n, n) | 0.02 s | 0.2 s |
| Expand C(10^18, n / 100) | 0.2 s | 1.7 s |
| The remainder of C(200n, 100n) | 0.05 s | 0.6 s |
| Add and expand C(m, k)^3 for each k, where m is n / 100 | 0.01 s | 0.2 s |

Small formulas are quick too: a binomial with n up to 2,000 is expanded in under a microsecond. bench/mix.stet times nine counting jobs, large and small, which take 0.8 s and 250 MB in all.

- Expanding a large n! takes four or five times the result's size in memory, and C(2n, n) about ten times, so choose a `max_bits` that your machine can hold.
- Only expansions and sums have a limit. `prime_powers` and `remainder` visit every prime that's left after canceling, which could take years for factorials near 10^18. So may deciding that a ratio is whole, though that's quick for binomials, multinomials and small denominators.
- Those times are with AVX-512, and long products take over twice as long without it. They also rely on fused multiply-add, so expect them to be much slower where it has to be emulated, as in JavaScript. Only native builds have been tried.

## What's proved
- Canceling factorials against each other, when it succeeds, leaves every number with the power that it had.
- Legendre's formula, as it's coded, gives the number of times that a prime divides 1, 2, … and n.
- Merging two lists of prime powers adds each prime's exponents.
- The plain modular product and power are right for every modulus.
- When the general expansion refuses a formula, its tree of multiplications was never started. Nor was the first term multiplied out, when a long series is refused.

Those are single steps, and they're proved for calls that return. Much of the work takes shortcuts past them, which are only tested:
- Formulas are combined without canceling, and those with small numbers get their exponents, remainders and values from tables.
- Large primes get their exponents a stretch at a time, and a remainder multiplies most of its primes in vectors.
- A series is added by the steps from one term to the next.

That the package's answers are right from end to end is only tested too, as are the sieve, the prime test, the long multiplication and the measuring of sizes:
- Generated formulas, sums and series are compared with direct multiplication and division, for their values, exponents, wholeness, divisibility, trailing zeros and remainders. Formulas and sums are expanded at exactly their size, and refused one bit below.
- Long products are compared with those of the `big` package.
- test/large.stet checks answers of up to 100 million bits, on several cores, against direct multiplication modulo a prime.
- slow/huge.stet, which is run by hand, checks answers of billions of bits against the package's own remainders.

Products of middling length use a floating-point Fourier transform. A bound on its rounding is checked on every call, and an exact method takes over if that's too large. The bound itself is argued in src/fourier.stet, and isn't proved.

Indexes and overflow that the compiler hasn't ruled out are checked at run time.
