# factorials
This Stet package gives exact answers about huge products and ratios of factorials, such as those of counting and probability. It cancels their prime exponents first, and multiplies out only what remains. So C(10^18, 3) and the trailing zeros of (10^18)! come at once, and 10,000,000! takes about a tenth of a second.

## How to use it
Add it to your project with `stet add PATH/TO/THIS/FOLDER local/factorials`. You build a *formula*, which multiplies nothing yet. Then you ask about it, or expand it under a limit on the answer's size.

```stet
import local/factorials { binomial, factorial, ratio }

fn main() {
  // There are 52! / (13! 13! 13! 13!) ways to deal a game of bridge.
  deals = ratio([52], [13, 13, 13, 13])
  Console.print("{deals.expand(max_bits: 1000)}")  // 53644737765488792839237440000
  _ = deals.expand_within_digits(20) catch e {
    Console.print("{e}")  // the value is too large for the limit in digits, which is 20
  }

  // These answers need no expansion.
  Console.print("{deals.remainder(1_000_000_007)}")  // 408022237
  Console.print("{factorial(1_000_000).trailing_zeros()}")  // 249998

  // Formulas can be added, and needn't be whole.
  terms = List.filled_by(11, k => binomial(10, k).over(factorial(k)))
  total = factorials.sum(terms, max_bits: 1000)
  Console.print("{total.expand_fraction(max_bits: 1000)}")  // 234662231/3628800
  Console.print("{total.residue(13)}")  // 4
}
```

| To | Call |
|-|-|
| Make a `Formula` | `factorial(n)`, `binomial(n, k)`, `ratio(above, below)`, `integer(n)` |
| Combine formulas | `a.times(b)`, `a.over(b)`, `a.pow(k)`, `product(formulas)` |
| See its primes | `exponent_of(prime)`, `prime_powers()`, `sign` |
| Ask about it | `is_whole()`, `is_divisible_by(formula)`, `trailing_zeros(base = 10)`, `remainder(modulus)`, `residue(modulus)` |
| Expand it to a `big.Integer` | `expand(max_bits)`, `expand_within_digits(max_digits)` |
| Expand it to a fraction in lowest terms | `expand_fraction(max_bits)`, `expand_fraction_within_digits(max_digits)` |
| Add formulas | `sum(terms, max_bits)`, `residue_of_sum(terms, modulus, max_bits)` |

factorials.stet describes each call and each failure, and demo/main.stet is a longer tour.

**Limits.** An expansion fails with `too_large`, or `too_many_digits`, exactly when its value or either side of its fraction is over your limit. The sign doesn't count, and zero has one digit.

**Sums.** A sum is a `shared_factor` times the `rest`, and you can expand it or ask for its residue. The limit of `sum` is on the numbers that it adds once that factor is out, so it can refuse a sum whose answer is small.

**Fractions.** `expand`, `remainder` and `trailing_zeros` fail with `not_whole` for a fraction, but it can have a *residue*. The residue of a/b in lowest terms, modulo m, is the r from 0 to m - 1 for which m divides b * r - a. If b shares a prime with m, the call fails with `no_residue`, which names the least such prime.

**Residues of lists.** `residue_of_sum` usually needs no long arithmetic. Let D be the part of the terms' least common denominator that's made of m's primes. Only if m * D doesn't fit in an Int does it call `sum`, with your limit.

**Constants.** A long formula in a `const` has to be made by one call of `product` or `ratio`. Once `times` or `over` gives a formula about 256 integers and factorials, or half as many binomials, it has shared memory, which a `const` can't hold.

A negative n for a factorial, a modulus below 1, a base below 2 or a negative limit is the caller's mistake, and panics.

## What's slow or large
Most calls take well under a second. But a slow question isn't refused, even if it would take years.
- A large expansion takes about four to ten times the answer's size in memory, so choose a limit that your machine can hold.
- `prime_powers` visits every prime that's left after canceling, which could take years for factorials near 10^18.
- So could a remainder or a residue, if the factorials and a prime of the modulus are both huge.
- So could deciding that a huge ratio is whole, which `remainder` and `trailing_zeros` do first, and `residue` doesn't. It's quick for a product of integers, factorials, binomials and multinomials, even over about 60 integers or factorials up to 12!. The same value can be slow as one `ratio`, or as a sum's `shared_factor`.
- Going through a huge formula's primes takes about 150 MB, and more if it has thousands of huge binomials.
- Adding unrelated terms takes about as long as expanding each one. `sum` sorts out up to about 30 series that take turns, so list any more one after another. `residue_of_sum` doesn't sort, so keep a series in order if its factorials are above 16 million.
- A list takes 100 bytes or more for each term, and adding it takes a few times that.
- Each term of a series can be made from the one before. But asking about each of those by itself takes a time that grows as the square of their count.
- A sum that all but equals 10^max_digits has to be compared with that power, which takes 20 s for a hundred million digits.
- Long products are slower without AVX-512, and much slower where fused multiply-add is emulated, as in JavaScript. Only native builds have been timed.

bench/README.md has the timings.

## What's proved
It's proved that a formula stands for the right value. The numbers that you then get from it are mostly only tested. The proofs are about calls that return, so they don't say how long a call takes, or that it can't panic.
- Every way of building a formula gives the right sign, and the right exponent of each prime. It fails only on a division by zero, or if some number's total power doesn't fit in an Int.
- `exponent_of` gives a prime's exponent. Telling whether you gave it a prime is only tested.
- `is_whole` is right for a *small* formula, whose numbers are below 4,096 and whose exponents surely fit in 16 bits. For others, it and `is_divisible_by` are right if they answer without searching through the primes. That search is only tested, and it gives every "no" for a ratio that isn't small.
- A sum's shared factor has each prime to the least exponent that it has in any term that isn't zero. If the terms are far apart, that relies on factoring their ratios, which is only tested.
- `residue` fails only with `no_residue`. For a formula, that names the least prime that the denominator shares with the modulus, and one that isn't small does fail if there's such a prime. Both rely on factoring the modulus, which is only tested.
- Apart from `no_residue`, `residue_of_sum` fails only if `sum` fails for the same terms and limit.
- An expansion that's refused hasn't begun to multiply its answer out, and a sum that's refused hasn't begun its adding. Expanding a sum may still do long work first, to cancel its denominator or to compare it with a power of ten. For terms that are far apart, it's only partly proved that measuring them does no long multiplication.
- An expansion is refused for its size only if an estimate or an exact measurement is over your limit, or the limit is 0. The refusal has the limit that you gave, in its own unit. The estimates are only tested, so it isn't proved that a value that fits is accepted.

Some steps inside are proved too, such as the sieve of primes and the tables for small formulas. `stet prove --list-claims -v` lists them all.

## What's checked on every call
Each of these panics if it fails, which would be a bug in the package.
- No expansion, and no `rest` of a sum, is returned with more bits or digits than its limit.
- Long products use floating-point transforms, whose bounds on rounding aren't proved. So each is also worked out modulo 2^61 - 1, and the two have to agree. That could miss an error by a rare chance, or if the answer is a multiple of that prime, and it doesn't check that the right primes were multiplied.

## What's only tested
It's only tested that an expanded value, a sum's `rest`, a remainder, a residue, a count of trailing zeros or a list of prime powers is right. The same goes for when an expansion fails with `not_whole`, when `sum` is refused, whether a sum or a small formula has a residue, and when `residue_of_sum` needs its limit.

The tests compare generated formulas and sums with direct arithmetic that shares none of the package's own. They expand each at exactly its size, and expect a refusal one bit or one digit below. Scripts check answers of up to 100 million bits modulo a prime, and the time and memory of large jobs.
