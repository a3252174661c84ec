# Notes

## Open questions about the spec
- **What is a size limit measured in?** We took bits, of the value without its sign.
- **What does a ratio that isn't whole expand to?** We took a fraction in lowest terms, from a call of its own. It's never rounded.
- **How can a sum be refused before work begins, when its terms may cancel?** We limit the numbers that have to be added, so a sum can be refused though its answer is small.

## Rules that must always hold
1. The value that I get is exactly what direct multiplication and division would give, and so is a sum.
2. My ratio is called whole exactly when no prime has a negative exponent.
3. Exponents, divisibility, trailing zeros and remainders are those of the real value.
4. I never get a number that's larger than my limit, and I'm told so before any long multiplication starts.
5. A formula whose value fits my limit isn't refused, however large its factorials are.
6. What the terms of my sum share is never multiplied into the numbers that are added.
