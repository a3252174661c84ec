# Reviews

## 2027-01-08, of commit 0f5f9a9
I found one bug, which is of speed. I found no wrong value, wrong refusal or panic.

### What I tried
I called the package from a program of my own, and compared its answers with Python's.
- 20,000 formulas and 54,000 sums, with numbers up to the largest Int. Each was expanded at exactly its size and one below, in bits and in digits, and reduced by six moduli. Sums were also reversed, shuffled, doubled and made to cancel.
- 89,000 residues of huge factorials, of long runs and of lists whose denominators cancel.
- 7,000 long products of up to hundreds of millions of bits, many with a side that's all ones, checked modulo two primes.
- The prime test on 100,000 numbers and on strong pseudoprimes, 20,000 numbers built from known primes, and powers near 2^63.
- About 80 jobs for time and memory, such as Catalan and Stirling numbers, hook lengths, harmonic sums and series for e and pi.
- Some of those generated cases ran on a build without AVX-512. As JavaScript, the tests of formulas, remainders and limits in digits pass. I stopped the whole suite there after five minutes.

### Bug: `sum` takes minutes if two series are listed term by term
**Input.** The sum of C(n, k)^2 + C(2n, k) for k from 0 to n, where n is 200,000. A formula can't hold a plus sign, so each k gives two terms.

```stet
var terms = List<Formula>()
for k in 0..=n {
  terms.push(binomial(n, k).pow(2))
  terms.push(binomial(2 * n, k))
}

total = factorials.sum(terms, max_bits: 10_000_000_000)
```

**Right answer.** (4^n + 3 C(2n, n)) / 2, which has 400,000 bits, within seconds. The same terms take 0.09 s if all the squares come first.

**What it did.** It gave that value after 277 s, which is 3,000 times as long. The time grows as n^2. For n = 100,000 it took 69 s, where a plain Python loop that multiplies out and adds every term takes 14 s.

Two more lists do the same:

| Terms | As listed | One series after the other, or in order |
|-|-:|-:|
| Machin's series for pi, with a term in 5 and then one in 239 for each of 100,000 values of k | 40 s | 0.6 s |
| C(100000, k) for every k, shuffled | 14 s | 0.02 s |

The comment on `sum` says only that it's fastest when each term is close to the one before. README.md's list of what's slow warns about order for residues, and not for `sum`.

### For the owner to decide
README.md or NOTES.md names each of these, so I don't count them as bugs. Each could still hurt a user.
1. **Deciding that a ratio is whole can take minutes or years, and can't be limited.** C(10^12, 4 * 10^11) times C(7 * 10^11, 3 * 10^11 + 1) is found whole at once. Written as one `ratio` of the same six factorials, it takes 92 s. I stopped the hook length formula for a square of side 10^6 after a minute. `remainder` and `trailing_zeros` have to wait for the same answer.
2. **Order matters to `residue_of_sum` too, if its factorials are above 16 million.** Take C(10^8, k) and C(2 * 10^8, k) for the 1,000 values of k from 5 * 10^7, modulo 2^61 - 1. They take 17 s in pairs, and 0.02 s one series after the other.
3. **A limit that the machine can't hold ends the caller's program.** With the largest Int as the limit, as in bench/main.stet, 2^(10^18) ends with "stopped: Memory". (10^12)! passed 8 GB in 5 s, and I stopped it.
4. **A sum with a small answer can be refused.** 1000! + 1 - 1000! is `too_large` under 100 bits. The residue of 1/1 + 1/2 + … + 1/100 modulo 2^60 is `too_large` under 10 bits, though it has no residue under any limit.
5. **A small value can fail with `power_overflow`.** With m as the largest Int, 6^m / (2^m 3^m) expands to 1, but multiplying it by 6 fails. Few users will have such powers.
6. **A sum beside a power of ten does long multiplication before it's refused,** which SPEC.md could be read to rule out. 10^n + 1 under n digits took 0.7 s for n = 10^7, and accepting it under one more digit took 0.02 s.

## 2027-01-08, a second review, of commit b035c18
I found three more bugs, all of memory or speed. I found no wrong value, wrong refusal or panic. The code hasn't changed since the review above, so its bug is still open.

### What I tried
I installed the package with `stet add`, as README.md says, and compared its answers with models in Python and C.
- 24,000 ratios that are only just whole, or miss by one factor of one prime, with factorials up to 10^8 and short runs up to the largest Int. Each went through `is_whole`, `is_divisible_by`, `exponent_of` and `trailing_zeros`, and the near misses had to fail with `not_whole`. I also checked 4,000 lists from `prime_powers`.
- 700 series and double sums of up to about 20,000 terms, with zeros, mixed signs and uneven steps, as residues and expansions.
- All of those again with several callers at once, in `parallel.map`, and the series on one core too.
- Binomials with millions of large numbers to factor, and C(10^10, 10^9), which has 4.7 billion bits. I checked those modulo a prime.
- Wilson's and Lucas's theorems for primes on both sides of 2^32 and up to 10^11, and moduli p^2 and p^3 just below 2^63.
- 500 large expansions in a row, which leaked no memory, and about 50 jobs for time and memory, many with one argument changed.

### Bug 1: `sum` takes 9 GB to add numbers whose total has 51 bits
**Input.** Four million integers of up to 30 bits.

```stet
terms = List.filled_by(4_000_000, k => integer(k * k % 1_000_000_007))
total = factorials.sum(terms, max_bits: 64)
```

**Right answer.** 1993513014678303, in about the memory that the list takes. The first 3,900,000 of these terms take 0.47 GB in all. SPEC.md says that a sum's intermediate numbers stay small, and README.md's list of what's slow or large doesn't warn of this.

**What it did.** It gave that value in 5 s, with a peak of 9.2 GB, which is more than many machines have. A small limit doesn't protect the caller, and a refusal can take gigabytes too.

| Terms | `max_bits` | Outcome | Peak |
|-|-:|-|-:|
| k^2 modulo 250,000,013, for k from 1 to 10^6 | 64 | a total of 47 bits | 2.4 GB |
| k^2 modulo 2^31 - 1, for k from 1 to 10^7 | 64 | I stopped it | over 13 GB |
| C(10^9, k), for k below 4,000,000 | 100 | `too_large` | 3.5 GB |
| The same, for k below 3,900,000 | 100 | `too_large` | 0.47 GB |

### Bug 2: `times` takes minutes if the running product is its argument
**Input.** The product of the first 100,000 odd numbers.

```stet
var total = integer(1)
for k in 1..=100_000 { total = integer(2 * k - 1).times(total) }
```

**Right answer.** A formula whose remainder modulo 1,000,000,007 is 153768594, within seconds. Written as `total.times(integer(2 * k - 1))`, it takes 0.02 s. A plain Python loop that multiplies the whole number out takes 6 s.

**What it did.** It gave that answer after 292 s, with one other job running for part of that. The time grows as the square of the count: 10,000 factors take 1.7 s, and 20,000 take 7 s. The comment on `times` says only that the other order saves a copy, and README.md doesn't mention the order.

### Bug 3: a series of 20,000 terms takes 10 GB if each term is made from the one before
**Input.** 1 + 1/2 + (1 * 3)/(2 * 4) + …, written by the ratio of its terms, as such series often are.

```stet
var terms = List<Formula>(), term = integer(1)
for k in 0..20_000 {
  terms.push(term)
  term = term.times(integer(2 * k + 1)).over(integer(2 * k + 2))
}

total = factorials.sum(terms, max_bits: 1_000_000)
```

**Right answer.** 2n C(2n, n) / 4^n for n = 20,000, whose residue modulo 1,000,000,007 is 757525277. With the same terms written as C(2k, k) / 4^k, that takes 0.02 s and 8 MB. Even multiplied out, all the terms together would fit in about 100 MB.

**What it did.** It gave that residue after 35 s, with a peak of 10.2 GB. Both grow as the square of the count: 10,000 terms take 8 s and 2.6 GB. Neither README.md nor the comments warn of it.

### For the owner to decide
These add to the first point of the review above.
1. **README.md says that deciding whether a ratio is whole is quick for "a small denominator", but dividing by 2 can take minutes.** Let `ways` be `binomial(10^12, 4 * 10^11)` times `binomial(7 * 10^11, 3 * 10^11 + 1)`. `ways.is_divisible_by(integer(2))` is true at once. `ways.over(integer(2)).is_whole()` asks the same thing, and takes 134 s. README.md is only right if the binomials' own factorials count as the denominator.
2. **A sum's shared factor can be as slow, though every term is known to be whole.** Add C(10^12, 4 * 10^11 + k) C(7 * 10^11, 3 * 10^11 + k) for k from 0 to 10. The sum comes at once, and `shared_factor.trailing_zeros()` then takes 93 s.
