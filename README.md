# factorials
A Stet package that evaluates huge products and ratios of factorials. It cancels prime exponents first, and multiplies out only what remains. So `C(10^18, 3)` and the trailing zeros of `(10^18)!` come at once, and `10,000,000!` takes about a tenth of a second.

Add it to a project with `stet add PATH/TO/THIS/FOLDER local/factorials`.

```stet
import local/factorials { binomial, factorial, ratio }

fn main() {
  deals = ratio([52], [13, 13, 13, 13])  // This is 52! / (13! 13! 13! 13!).
  Console.print("{deals.expand(max_bits: 1000)}")  // 53644737765488792839237440000
  Console.print("{deals.remainder(1_000_000_007)}")  // 408022237
  Console.print("{factorial(1_000_000).trailing_zeros()}")  // 249998

  terms = List.filled_by(11, k => binomial(10, k).over(factorial(k)))
  total = factorials.sum(terms, max_bits: 1000)
  Console.print("{total.expand_fraction(max_bits: 1000)}")  // 234662231/3628800
}
```

An expansion's limit can also be given in decimal digits.

```stet
import local/factorials { binomial, integer, ratio }

fn main() {
  deals = ratio([52], [13, 13, 13, 13])
  Console.print("{deals.expand_within_digits(40)}")  // 53644737765488792839237440000
  _ = deals.expand_within_digits(20) catch e {
    Console.print("{e}")  // the value is too large for the limit in digits, which is 20
  }

  chance = binomial(10, 5).over(integer(2).pow(40))
  Console.print("{chance.expand_fraction_within_digits(15)}")  // 63/274877906944
}
```

A *residue* is a value modulo any number, even if the value is a fraction or could never be written out.

```stet
import local/factorials { binomial, integer, residue_of_sum }

fn main() {
  // A congruence: the Apéry number for a prime p above 3 is 5 modulo p^3.
  p = 1009
  terms = List.filled_by(p + 1, k => binomial(p, k).times(binomial(p + k, k)).pow(2))
  Console.print("{residue_of_sum(terms, p.pow(3), max_bits: 100)}")  // 5

  // A probability: five heads in ten tosses is 63/256, and 256 * 964843757 is 63 modulo 10^9 + 7.
  chance = binomial(10, 5).over(integer(2).pow(10))
  Console.print("{chance.residue(1_000_000_007)}")  // 964843757
}
```

demo/main.stet is a longer tour. Build it with `stet build demo/main.stet -o tmp/demo`, and run tmp/demo.

## Calls
| To | Call |
|-|-|
| Make a `Formula` | `factorial(n)`, `binomial(n, k)`, `ratio(above, below)`, `integer(n)` |
| Combine formulas | `a.times(b)`, `a.over(b)`, `a.pow(k)`, `product(formulas)` |
| See its primes | `exponent_of(prime)`, `prime_powers()`, `sign` |
| Ask about it without expanding it | `is_whole()`, `is_divisible_by(formula)`, `trailing_zeros(base = 10)`, `remainder(modulus)` |
| Multiply it out | `expand(max_bits)` gives a `big.Integer`, and `expand_fraction(max_bits)` a fraction in lowest terms |
| Do that under a limit in digits | `expand_within_digits(max_digits)`, `expand_fraction_within_digits(max_digits)` |
| Add formulas | `sum(terms, max_bits)` gives a `shared_factor` and the `rest`, and has the same four ways to expand |
| Reduce a value that may be a fraction | `residue(modulus)` of a formula or a finished sum, and `residue_of_sum(terms, modulus, max_bits)` of terms that haven't been added |

An expansion fails with `too_large` exactly when its value, or either side of its fraction, has more than `max_bits` bits. Under a limit in digits it gives the same value, or fails with `too_many_digits` exactly when there are more than `max_digits`. A minus sign isn't a digit, and zero has one. The limit of `sum` is on the numbers that it adds, once the shared factor is out. A fraction has no remainder or trailing zeros, and those calls fail with `not_whole`. factorials.stet describes each call and each failure. A negative n for a factorial, a modulus below 1, a base below 2 or a negative limit is the caller's mistake, and panics.

A `const` can't hold shared memory, and a formula has that once `times` or `over` gives it about 256 integers and factorials, or half as many binomials. Make such a constant with one call of `product` or `ratio`.

If a value is a/b in lowest terms, its residue modulo m is the r from 0 to m - 1 for which m divides b * r - a. If b shares a prime with m, the call fails with `no_residue`, which names the least such prime. Only the final value counts, so 1/2 + 1/2 is 1 modulo 2. `residue_of_sum` ignores its limit if m * D fits in an Int, where D is the part of the terms' least common denominator that's made of m's primes. Otherwise it calls `sum` with that limit, and fails if that does.

## Speed
The first table is from bench/main.stet. All were timed on a shared server with four cores, where times vary by about a factor of two.

| Work | n = 10^7 | n = 10^8 |
|-|-:|-:|
| Expand n! | 0.1 s | 1.5 s |
| Expand C(2n, n) | 0.02 s | 0.2 s |
| Expand C(10^18, n / 100) | 0.2 s | 1.7 s |
| The remainder of C(200n, 100n), modulo 2^61 - 1 | 0.05 s | 0.6 s |
| Add and expand C(m, k)^3 for each k, where m is n / 100 | 0.01 s | 0.2 s |

Small formulas are quick too: a binomial with n up to 2,000 is expanded in under a microsecond. bench/mix.stet times nine counting jobs, large and small, which take 0.8 s and 250 MB in all.

A residue or a remainder takes a time that depends on the modulus's primes, and hardly on the size of the factorials, unless going through the formula's own numbers or primes is quicker.

| Residue | Time |
|-|-:|
| Twenty factorials near 10^18, modulo 2^62 or 10^18 | under 1 ms |
| The same, if the modulus has primes near 10^7 | 0.04 s |
| The same, modulo 1,000,000,007 | 0.2 s |
| The same, modulo the square of that | 3 s |
| A list of a thousand unrelated binomials near 10^18, if the modulus's primes are below 10^7 | up to 0.3 s |
| A list of a million terms with a few factorials below 10^7, in any order | 0.1 to 0.5 s, or 1.5 s if the modulus has 15 primes |

A long formula shares its memory with those that are made from it. So a running product can be on either side of `times`, and each term of a series can be made from the one before. `sum` sorts out up to about 30 series that take turns, and series that are out of order. These times and sizes include making the terms.

| Job | Time | Memory |
|-|-:|-:|
| Multiply 100,000 integers, one at a time | under 0.1 s | 20 MB |
| Add 20,000 terms that are each made from the one before, or find their residue | 0.1 s | 50 MB |
| Add two series of 100,000 terms that take turns, as in Machin's formula | 1 s | 90 MB |
| Add a scattered row of 100,000 binomials | 0.4 s | 30 MB |
| Add four million integers of 30 bits, whose list takes 400 MB | 3 s | 900 MB |

These are still slow or large:
- Adding terms that are far apart in any order, such as unrelated binomials, takes about as long as expanding each one. So does a list whose good order isn't found: 50 series of 4,000 terms take 15 s in turns. List those one series after another. Terms with powers near 2^62 always keep their order.
- A list takes about 100 bytes for each term, and more for products. Adding it takes up to a few times that, besides the numbers that are added. It takes about 4 s for a million terms if any step is long, or has a number that's over 256 times the count of terms.
- A term that's made from the one before takes about 2 KB, but it still has all of the factors so far. So asking about each term by itself, as for its own residue or expansion, takes a time that grows as the square of their count.
- Expanding a large n! takes four or five times the result's size in memory, and C(2n, n) about ten times, so choose a `max_bits` that your machine can hold.
- A sum that all but equals 10^max_digits, such as 10^n - 1 under n digits, has to be compared with that power to the length of its `rest`. That takes 0.1 s for a million digits and 20 s for a hundred million, or half as long to refuse it. A formula that's a power of ten is measured at once, however large it is.
- Slow questions aren't refused. `prime_powers` visits every prime that's left after canceling, which could take years for factorials near 10^18.
- So could a residue or a remainder, if the factorials and a prime of the modulus are both huge, as in C(10^18, 5 * 10^17) modulo 2^61 - 1. It takes about 0.3 ns times that prime, or 3 ns if its square divides the modulus.
- Deciding that a ratio is whole can take as long, as it does for Chebyshev's (30n)! n! / ((15n)! (10n)! (6n)!). `trailing_zeros` and `remainder` have to decide it first, and `residue` doesn't.
  - It's quick for a multinomial, and for any product of what `integer`, `factorial` and `binomial` return and of multinomials from `ratio`. It stays quick if you divide that by up to about 60 integers or their powers, or by factorials up to 12!. So is asking whether an integer divides one with `is_divisible_by`.
  - It can be slow if you divide such a product by anything else, if you write it as one `ratio`, or if it's a sum's `shared_factor`. For two binomials near 10^12, each of those can take a minute and a half.
- Going through the primes for a residue, a remainder or `is_whole` takes about 150 MB. If a formula has many short runs of large numbers, such as thousands of binomials near 10^12, that also takes about 20 bytes for each number in them. A residue or a remainder multiplies such runs without their primes, unless the formula also has far longer runs.
- The residue of a list whose factorials are above 16 million is quickest in its natural order, since `residue_of_sum` goes by the steps from each term to the next, and doesn't sort them. If those are long and the modulus has a huge prime, each step can take as long as a formula of its own. Smaller factorials may go in a table, of up to 128 MB.
- If m * D doesn't fit in an Int, a list takes as long as its `sum`. A finished sum whose `rest` cancels a high power of a prime of the modulus needs a long division, which takes 0.2 s for 15 million bits.
- Except for a small formula, each call factors its modulus, which takes about a millisecond for the hardest.
- Those times are with AVX-512, and long products take over twice as long without it. They also rely on fused multiply-add, so expect them to be much slower where it has to be emulated, as in JavaScript. Only native builds have been tried.

## What's proved
It's proved that a formula is built with the right sign and the right exponent of each prime, which src/valuation.stet ties to direct multiplication and division. The numbers that you then get from it, such as its expansion or a residue, are only tested from end to end, though many steps on the way are proved.

The proofs are about calls that return. They don't say how long a call takes, or that it can't panic: indexes and overflow that the compiler hasn't ruled out are checked at run time.

Below, a formula is *small* if its numbers are below 4,096 and its exponents surely fit in 16 bits. A sum's terms are *far apart* if getting from one to the next takes many numbers, or large ones.

**Of the calls that you make**
- `factorial`, `binomial`, `ratio`, `integer`, `times`, `over`, `pow` and `product` give the right sign and exponents. They fail only on a division by zero, or if some number's total power doesn't fit in an Int. Only equal numbers cancel in that total, so 6 doesn't cancel against 2 and 3.
- `exponent_of` gives a prime's exponent. Telling whether you gave it a prime is only tested.
- `is_whole` is right for every small formula. For others, it and `is_divisible_by` are right if they answer without searching through the primes. That search is only tested, and it gives every "no" for a ratio that isn't small.
- The shared factor of a `sum` has each prime to the least exponent that it has in any term that isn't zero, whatever their order and however they were made. If the terms are far apart, that relies on factoring their ratios, which is only tested.
- `residue`, of a formula or of a finished sum, fails only with `no_residue`.
- When a formula's `residue` fails, it names the least prime that the denominator shares with the modulus. If there's such a prime and the formula isn't small, it does fail. Both rely on factoring the modulus, which is only tested.
- Apart from `no_residue`, `residue_of_sum` fails only if `sum` fails for the same terms and limit. It's `too_large` only if that sum is.
- An expansion that's refused has not begun to multiply its answer out. Expanding a sum may still do long work first, to cancel its denominator or to compare it with a power of ten.
- A sum that's refused has not begun its adding. If the terms are far apart, a trial run measures them first, and it's only partly proved that this does no long multiplication.
- An expansion is refused for its size only if an estimate or an exact measurement is over your limit, or the limit is 0. The exact measurement is right for the primes that it's given. The estimates are only tested, so it isn't proved that a value that fits is accepted.
- Under a limit in digits, a refusal for size is always `too_many_digits`, with the limit that you gave.

**Of the steps inside**
- The sieve finds exactly the primes in a range, and each prime in a sieved segment gets the right exponent.
- The small formulas' tables give the right exponents. The build checks the tables, with code that's proved to tell.
- Where the search for a negative exponent is narrowed to some suspects, they have every prime that could have one.
- When a sum's terms are put in another order, none is lost or repeated.
- The steps that are found for a series lead from each term to the next. A short total is added rightly from those steps, if it's given enough room. Choosing that room is only tested.
- A large formula's primes are multiplied rightly in vector lanes, modulo the odd part of a remainder's modulus. The plain modular sum, product and power, a long number's remainder, any inverse that's found and Montgomery's multiplication are right too.
- The loops that add, negate and multiply limbs as in school are right, with all their carries.

## What's checked at run time
Each of these panics if it fails, which would be a bug in the package.
- No expansion, and no `rest` of a sum, is returned with more bits or digits than its limit.
- Long products use floating-point transforms, whose bounds on rounding are argued in src/multiplying/fourier.stet and src/multiplying/prime_fields.stet, and aren't proved. So each answer that uses one is also worked out modulo 2^61 - 1, and the two have to agree. That can miss an error in multiplying only by a rare chance, or if the answer is a multiple of that prime. It doesn't check that the right primes were multiplied.
- The primes that are looked up for a long series have to divide its numbers exactly, and a sum that has passed its trial run can't be refused.

## What's only tested
That an expanded value, a sum's `rest`, a remainder, a residue, a count of trailing zeros or a list of prime powers is right from end to end is only tested. So is whether an expansion fails with `not_whole`, and that `sum` is refused only for what's over its limit or just under it. These parts are only tested too:
- the prime test, and the factoring of bases and of short runs of large numbers
- handing a formula's primes on in batches, and so the search for a negative exponent
- canceling a sum's denominator against its `rest`
- packing primes into words, the trees and transforms that multiply those, and adding a long series by halves
- making a value, a remainder or a residue from a small formula's exponents. Its remainders and residues use floats, and have no check at run time.
- a factorial modulo a prime power, by the polynomials of src/residues/blocks.stet, and a list's steps and table, with what its terms share
- that a small formula with no residue is refused, whether a sum or a list has one and which prime it names, and that a list's limit plays no part when m * D fits

The tests compare with plain versions that share none of the package's arithmetic:
- Generated formulas, sums and series are compared with direct multiplication and division. Formulas and sums are expanded at exactly their size, and refused one bit or one digit below. Their values under the two kinds of limit have to be the same.
- Their residues are compared with direct ones too, as formulas, as finished sums and as lists in both directions. Factorials up to the largest Int are checked against the one before, modulo prime powers.
- Series of thousands of terms are compared with a model of their exponents and remainders.
- Formulas of a thousand factors are made from one another, also by several callers at once, and the ones that were kept have to be unchanged. Their sums and residues are compared with direct ones, in order, reversed and shuffled.
- Huge whole products over a few integers have to be called whole just when those integers' primes have no negative exponent.
- Long products are compared with those of the `big` package, and the bounds on floats are tried with values at those bounds.
- test/large.stet checks answers of up to 100 million bits, on several cores, against direct multiplication modulo a prime. slow/huge.stet, which is run by hand and takes two minutes, does that for billions of bits.
- Limits in digits are tried at powers of ten and on both sides of them, with up to a million digits in test/large.stet.
- test/memory.stet checks that small answers and refusals of huge formulas and sums fit in 256 MB.
- test/residues.stet checks known residues of huge binomials and of series of a million terms, each in 500 MB.
- test/chains.stet checks series of 20,000 terms that are each made from the one before, in 250 MB for each series.
- test/long_lists.stet checks that long lists of integers are added, and of binomials refused, in about four times their own memory.
- test/orders.stet and test/drawn_orders.stet check that mixed series have the same shared factor and `rest` as in order, and take not much longer.
