# A map of src/
factorials.stet, at the top, has the public calls and their claims, and hands the work to these folders. Each file begins by saying what it does and how. A file's own tests are beside it, and its longer proofs may be in its folder's proofs/.

| Folder | Its job | Start with |
|-|-|-|
| formulas/ | Holds a formula as a `Product`, and multiplies, divides and cancels those | spans.stet |
| primes/ | Finds primes and their exponents in a product, and whether it's whole | exponents.stet, or small.stet for small formulas |
| expanding/ | Measures a value against the caller's limit, and turns its primes into a number | answers.stet |
| multiplying/ | Multiplies long numbers, and knows nothing of formulas | multiply.stet |
| sums/ | Takes out the factor that some terms share, and adds what's left | adding.stet |
| residues/ | Finds remainders and residues, for the caller's modulus | congruences.stet, or totals.stet for a list of terms |

Two files serve them all. problem.stet has the failures, and valuation.stet says what the claims mean by a prime and by its exponent.

## Words
- A *span* is a product of consecutive numbers, raised to a power. A `Product` keeps its spans as they were given.
- A *bundle* is a group of spans that several long products share. The spans that aren't in one are *loose*.
- *Runs* are spans that have been canceled, so that they're in order and don't overlap.
- A *step* is the ratio of a term to the one before. Terms are *close* if their steps are a few small numbers, and otherwise they're *far apart*.
- A value's *unit* is what's left of it without the primes of a modulus.
- A *limb* is 64 bits of a long number.
