# Notes

## Open questions about the spec
- Should order decide whether a sum fails with `power_overflow`? With m as the largest Int and x as 6^m / (2^m 3^m), 2 + x is 3, but x + 2 fails. Rule 10 is read as being about the answers that are given, so that failure stays.

## Rules that must always hold
1. The value that I get is exactly what direct multiplication and division would give, and so is a sum.
2. My ratio is called whole exactly when no prime has a negative exponent.
3. Exponents, divisibility, trailing zeros and remainders are those of the real value.
4. I never get a number that's larger than my limit, and I'm told so before it's multiplied out.
5. A formula whose value fits my limit isn't refused, however large its factorials are.
6. What the terms of my sum share is never multiplied into the numbers that are added.
7. A residue is that of the exact value in lowest terms, whether I ask it of a formula, a finished sum or its terms.
8. I'm told that there's no residue exactly when that value's denominator shares a prime with my modulus.
9. A value that I get under a limit in digits is the same value that I get under a limit in bits.
10. The same terms give the same sum, shared factor and residue, however I made them and in whatever order I list them.
11. A formula that I've kept never changes when I make another from it.

## Other rules
- A size limit is on the value without its sign, and on each side of a fraction separately. An expansion's is in bits or in decimal digits, and any other is in bits.
- A refusal for size holds the limit as it was given. It's `too_large` for bits and `too_many_digits` for digits, whose message says so.
- A ratio that isn't whole expands to a fraction in lowest terms, from a call of its own. It's never rounded.
- In "refused before work begins", work is long multiplication. An estimate refuses most oversized formulas at once, but one that's near its limit may be factored first, so that the limit is exact.
- Adding has a limit of its own, on the numbers that are added, so a sum can be refused though its answer is small. Expanding the sum then has the exact limit. If the terms have a denominator, that can take long divisions before a refusal, on numbers as long as the sum's `rest`.
- A sum that's very near a power of ten, such as 10^n + 1 under n digits, is accepted or refused only after that power is worked out to about the length of its `rest`.
- A slow question isn't refused, even if it would take years.
- A small answer may fail with `power_overflow`, where powers near 2^63 cancel only by their primes. With m as the largest Int, 6^m / (2^m 3^m) expands to 1, but adding 2 to it fails. Expanding a sum and `is_divisible_by` can fail so too.
- 0 to the power 0 is 1, an empty product is 1 and an empty sum is 0.
- Zero is whole, and is divisible by everything but zero. It takes 0 bits, or 1 as the fraction 0/1. It has one digit, so nothing fits in 0 digits.
- A value is divisible by another when their quotient is whole, so 1/2 is divisible by 1/4.
- Expanding to a whole number may refuse a fraction for its size in place of `not_whole`, if its numerator is over the limit.
- Terms that are zero have no effect on a sum's shared factor. If all are zero, it's 1.
- Zero and an empty list have the residue 0, and so has anything modulo 1. A whole number's residue is its remainder.
- The order of a list's terms never changes its residue.
- A list's residue ignores its limit if m * D fits in an Int, where D is the part of the terms' least common denominator that's made of m's primes. Otherwise the terms are added, and it fails as that sum does, with `too_large` or `power_overflow`, even if there would have been no residue.
