# Notes

## Rules that must always hold
1. The value that I get, of a formula or of a sum, is exactly what direct arithmetic would give, whether my limit is in bits or in digits.
2. My ratio is called whole exactly when no prime has a negative exponent.
3. Exponents, divisibility, trailing zeros, remainders and residues are those of the exact value in lowest terms. A residue is the same whether I ask it of a formula, a finished sum or its terms.
4. I never get a number that's larger than my limit, and I'm told so before it's multiplied out.
5. A formula whose value fits my limit isn't refused, however large its factorials are.
6. What the terms of my sum share is never multiplied into the numbers that are added.
7. I'm told that there's no residue exactly when my value's denominator, in lowest terms, shares a prime with my modulus.
8. Whenever the same terms give a sum, a shared factor or a residue, it's the same one, however I made them and in whatever order I list them. Their order may decide whether I get `power_overflow` in its place.
9. A formula that I've kept never changes when I make another from it.

## Other rules
- A refusal for size holds the limit as it was given, and its message says whether that's in bits or in digits.
- In "refused before work begins", work is long multiplication. An estimate refuses most oversized formulas at once, but one that's near its limit may be factored first, so that the limit is exact.
- Expanding a sum may do long work before it's refused, on numbers as long as its `rest`. It divides if the terms have a denominator, and it works out a power of ten that the sum is very near, as for 10^n + 1 under n digits.
- A small answer may fail with `power_overflow`, where powers near 2^63 cancel only by their primes. With m as the largest Int and x as 6^m / (2^m 3^m), x expands to 1 and 2 + x to 3, but x + 2 fails. Expanding a sum and `is_divisible_by` can fail so too.
- 0 to the power 0 is 1, an empty product is 1 and an empty sum is 0.
- Zero is whole, and is divisible by everything but zero. It takes 0 bits, or 1 as the fraction 0/1. Nothing fits in 0 digits.
- A value is divisible by another when their quotient is whole, so 1/2 is divisible by 1/4.
- Expanding to a whole number may refuse a fraction for its size in place of `not_whole`, if its numerator is over the limit.
- Terms that are zero have no effect on a sum's shared factor. If all are zero, it's 1.
- Zero and an empty list have the residue 0, and so has anything modulo 1.
- When `residue_of_sum` has to add its terms, it fails as that sum does, with `too_large` or `power_overflow`, even if there would have been no residue.
