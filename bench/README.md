# Timings
README.md at the top warns users of what's slow or large. This page has the figures behind that, to compare a change with. Time a build from `stet build`, since `stet run` doesn't optimize.

The first table is from main.stet. All were timed on a shared server with four cores, where times vary by about a factor of two.

| Work | n = 10^7 | n = 10^8 |
|-|-:|-:|
| Expand n! | 0.1 s | 1.5 s |
| Expand C(2n, n) | 0.02 s | 0.2 s |
| Expand C(10^18, n / 100) | 0.2 s | 1.7 s |
| The remainder of C(200n, 100n), modulo 2^61 - 1 | 0.05 s | 0.6 s |
| Add and expand C(m, k)^3 for each k, where m is n / 100 | 0.01 s | 0.2 s |

Small formulas are quick too: a binomial with n up to 2,000 is expanded in under a microsecond. mix.stet times nine counting jobs, large and small, which take 0.8 s and 250 MB in all.

A residue or a remainder takes a time that depends on the modulus's primes, and hardly on the size of the factorials, unless going through the formula's own numbers or primes is quicker.

| Residue | Time |
|-|-:|
| Twenty factorials near 10^18, modulo 2^62 or 10^18 | under 1 ms |
| The same, if the modulus has primes near 10^7 | 0.04 s |
| The same, modulo 1,000,000,007 | 0.2 s |
| The same, modulo the square of that | 3 s |
| A list of a thousand unrelated binomials near 10^18, if the modulus's primes are below 10^7 | up to 0.3 s |
| A list of a million terms with a few factorials below 10^7, in any order | 0.1 to 0.5 s, or 1.5 s if the modulus has 15 primes |

A long formula shares its memory with those that are made from it. So a running product can be on either side of `times`, and each term of a series can be made from the one before. `sum` sorts out up to about 30 series that take turns, and series that are out of order. These times and sizes include making the terms.

| Job | Time | Memory |
|-|-:|-:|
| Multiply 100,000 integers, one at a time | under 0.1 s | 20 MB |
| Add 20,000 terms that are each made from the one before, or find their residue | 0.1 s | 50 MB |
| Add two series of 100,000 terms that take turns, as in Machin's formula | 1 s | 90 MB |
| Add a scattered row of 100,000 binomials | 0.4 s | 30 MB |
| Add four million integers of 30 bits, whose list takes 400 MB | 3 s | 900 MB |

## Slow or large cases
- **Order.** 50 series of 4,000 terms take 15 s in turns. Terms with powers near 2^62 always keep their order.
- **Long lists.** A list takes about 100 bytes for each term, and more for products. Adding a million terms takes about 4 s if any step is long, or has a number that's over 256 times the count of terms.
- **Chains.** A term that's made from the one before takes about 2 KB. Finding the residues of 20,000 such terms one by one takes 40 s.
- **Powers of ten.** Comparing a sum such as 10^n - 1 with a limit of n digits takes 0.1 s for a million digits and 20 s for a hundred million, or half as long to refuse it. A formula that's a power of ten is measured at once.
- **Huge primes of a modulus.** If the factorials are huge too, a residue or a remainder takes about 0.3 ns times that prime, or 3 ns if its square divides the modulus.
- **Factoring the modulus.** Except for a small formula, each call does this, and the hardest take about a millisecond.
- **Wholeness.** A product of two binomials near 10^12 can take a minute and a half if it's written as one `ratio`, divided by a large factorial, or is a sum's `shared_factor`.
- **Going through the primes** for a residue, a remainder or `is_whole` takes about 150 MB. Many short runs of large numbers, as in thousands of binomials near 10^12, also take about 20 bytes for each number in them. A residue or a remainder multiplies such runs without their primes, unless the formula also has far longer runs.
- **A list's residue.** Factorials below 16 million may go in a table, of up to 128 MB. Larger ones go by the steps from each term to the next, which aren't sorted. If those are long and the modulus has a huge prime, each can take as long as a formula of its own.
- **A finished sum's residue** needs a long division if its `rest` cancels a high power of a prime of the modulus. That takes 0.2 s for 15 million bits.
- **Processors.** These times are with AVX-512, and long products take over twice as long without it.
