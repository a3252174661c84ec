# Reviews

## 2027-01-08, of commit 0f5f9a9
I found one bug, which is of speed. I found no wrong value, wrong refusal or panic.

### What I tried
I called the package from a program of my own, and compared its answers with Python's.
- 20,000 formulas and 54,000 sums, with numbers up to the largest Int. Each was expanded at exactly its size and one below, in bits and in digits, and reduced by six moduli. Sums were also reversed, shuffled, doubled and made to cancel.
- 89,000 residues of huge factorials, of long runs and of lists whose denominators cancel.
- 7,000 long products of up to hundreds of millions of bits, many with a side that's all ones, checked modulo two primes.
- The prime test on 100,000 numbers and on strong pseudoprimes, 20,000 numbers built from known primes, and powers near 2^63.
- About 80 jobs for time and memory, such as Catalan and Stirling numbers, hook lengths, harmonic sums and series for e and pi.
- Some of those generated cases ran on a build without AVX-512. As JavaScript, the tests of formulas, remainders and limits in digits pass. I stopped the whole suite there after five minutes.

### Bug: `sum` takes minutes if two series are listed term by term
**Input.** The sum of C(n, k)^2 + C(2n, k) for k from 0 to n, where n is 200,000. A formula can't hold a plus sign, so each k gives two terms.

```stet
var terms = List<Formula>()
for k in 0..=n {
  terms.push(binomial(n, k).pow(2))
  terms.push(binomial(2 * n, k))
}

total = factorials.sum(terms, max_bits: 10_000_000_000)
```

**Right answer.** (4^n + 3 C(2n, n)) / 2, which has 400,000 bits, within seconds. The same terms take 0.09 s if all the squares come first.

**What it did.** It gave that value after 277 s, which is 3,000 times as long. The time grows as n^2. For n = 100,000 it took 69 s, where a plain Python loop that multiplies out and adds every term takes 14 s.

Two more lists do the same:

| Terms | As listed | One series after the other, or in order |
|-|-:|-:|
| Machin's series for pi, with a term in 5 and then one in 239 for each of 100,000 values of k | 40 s | 0.6 s |
| C(100000, k) for every k, shuffled | 14 s | 0.02 s |

The comment on `sum` says only that it's fastest when each term is close to the one before. README.md's list of what's slow warns about order for residues, and not for `sum`.

### For the owner to decide
README.md or NOTES.md names each of these, so I don't count them as bugs. Each could still hurt a user.
1. **Deciding that a ratio is whole can take minutes or years, and can't be limited.** C(10^12, 4 * 10^11) times C(7 * 10^11, 3 * 10^11 + 1) is found whole at once. Written as one `ratio` of the same six factorials, it takes 92 s. I stopped the hook length formula for a square of side 10^6 after a minute. `remainder` and `trailing_zeros` have to wait for the same answer.
2. **Order matters to `residue_of_sum` too, if its factorials are above 16 million.** Take C(10^8, k) and C(2 * 10^8, k) for the 1,000 values of k from 5 * 10^7, modulo 2^61 - 1. They take 17 s in pairs, and 0.02 s one series after the other.
3. **A limit that the machine can't hold ends the caller's program.** With the largest Int as the limit, as in bench/main.stet, 2^(10^18) ends with "stopped: Memory". (10^12)! passed 8 GB in 5 s, and I stopped it.
4. **A sum with a small answer can be refused.** 1000! + 1 - 1000! is `too_large` under 100 bits. The residue of 1/1 + 1/2 + … + 1/100 modulo 2^60 is `too_large` under 10 bits, though it has no residue under any limit.
5. **A small value can fail with `power_overflow`.** With m as the largest Int, 6^m / (2^m 3^m) expands to 1, but multiplying it by 6 fails. Few users will have such powers.
6. **A sum beside a power of ten does long multiplication before it's refused,** which SPEC.md could be read to rule out. 10^n + 1 under n digits took 0.7 s for n = 10^7, and accepting it under one more digit took 0.02 s.
