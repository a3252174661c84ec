# Notes

## Open questions about the spec
- **What is a size limit measured in?** We took bits, of the value without its sign.
- **What does a ratio that isn't whole expand to?** We took a fraction in lowest terms, from a call of its own. It's never rounded.
- **What counts as work, in "refused before work begins"?** We took long multiplication. An estimate refuses most oversized formulas at once, but one that's near its limit is factored first, so that the limit is exact.
- **How can a sum be refused before work begins, when its terms may cancel?** Adding has a limit of its own, on the numbers that are added, so a sum can be refused though its answer is small. Expanding the sum then has the exact limit. If the terms have a denominator, that can take long divisions before a refusal, on numbers as long as the sum's `rest`, since the size in lowest terms isn't known until they're done.
- **Should a question that would take years be refused?** Only expansions and sums have a limit, so the others just go on. That happens for C(10^18, 5 * 10^17) modulo a small prime that doesn't divide it, which Lucas's theorem could answer at once. It also happens in deciding that some ratios near 10^18 are whole, such as Chebyshev's (30n)! n! / ((15n)! (10n)! (6n)!). The alternative is a limit on work, which those calls would have to take.
- **May a small answer fail with `power_overflow`?** We let it, where powers near 2^63 cancel only by their primes. With m as the largest Int, 6^m / (2^m 3^m) expands to 1, but adding 2 to it fails. Expanding a sum and `is_divisible_by` can fail so too. The alternative is to hold powers in more than 64 bits.

## Rules that must always hold
1. The value that I get is exactly what direct multiplication and division would give, and so is a sum.
2. My ratio is called whole exactly when no prime has a negative exponent.
3. Exponents, divisibility, trailing zeros and remainders are those of the real value.
4. I never get a number that's larger than my limit, and I'm told so before it's multiplied out.
5. A formula whose value fits my limit isn't refused, however large its factorials are.
6. What the terms of my sum share is never multiplied into the numbers that are added.

## Other rules
- 0 to the power 0 is 1, an empty product is 1 and an empty sum is 0.
- Zero is whole, and is divisible by everything but zero. It takes 0 bits, or 1 as the fraction 0/1.
- A value is divisible by another when their quotient is whole, so 1/2 is divisible by 1/4.
- `expand` may refuse a fraction as `too_large` in place of `not_whole`, if its numerator is over the limit.
- Terms that are zero have no effect on a sum's shared factor. If all are zero, it's 1.
