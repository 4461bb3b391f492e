# Notes

## Open questions
None.

## Rules that must always hold
1. Every determinant, coefficient, solution and inverse is exactly what plain big-integer arithmetic gives, with the right sign.
2. A singular matrix has determinant 0, and no other matrix has, whichever primes divide its determinant. `is_singular` says yes for just those matrices.
3. Work never stops until the product of the primes exceeds twice a proven bound on the answer's size. For a solution or an inverse, that bound covers every number that's rebuilt. `is_singular` says yes only past the determinant's bound, so a yes may cost what the determinant does. It may say no sooner, but only for a remainder that isn't zero, which settles it.
4. A lane that hits a zero pivot is finished separately. It's never dropped, and it never spoils another lane.
5. The count of primes that's reported is the count that was needed, and no prime is counted twice.
6. A times a solution's numerators equals its denominator times B, exactly, and the denominator is the least positive one that can do so.
7. A system of the right shape is refused as singular just when A's determinant is 0, whatever B is, and whichever primes divide that determinant.
8. `is_singular` never needs more primes than the determinant of the same matrix, and never refuses a matrix that the determinant accepts.

## Other rules
- A matrix should take at most four times as long as an ordinary one that's just as large, whatever the order of its rows and columns, and even if it has a few long entries, is sparse, has repeated rows or has a factor in every entry. README.md lists those that are slower.
- The characteristic polynomial is det(xI − A), whose leading coefficient is always 1.
- An entry may be an integer of any size. The 28-bit primes run out at a bound of about 58 million digits, and a call that needs more then fails with `OutOfPrimes`.
- Lanes may eliminate a matrix's moments or its parts in place of its entries, and may reduce by a prime's reciprocal, so long as that's exact. Every prime up to the bound still gets its own lane.
- A matrix with no rows has determinant 1 and characteristic polynomial 1. It isn't singular, and its solution and its inverse have no rows, over 1.
- A determinant with a row or a column of zeros needs no primes, since its bound is 0. Nor does `is_singular`.
- The bound is rounded up, to a whole number and by up to 1 part in 2^29. So an answer that's just under half of a product of primes may take one prime more than its exact bound would.
- The primes are always the largest below 2^28, in order, so a matrix gives the same counts on every machine.
- A lane isn't set aside for a zero that all the lanes still at work share. They swap rows together.
- `primes_set_aside` counts the zero pivots of whichever elimination finished the matrix. That's chosen from the matrix alone, never by the machine or at random. For a solution or an inverse, it's the elimination that found the numerators. If the matrix was split into parts, a prime counts once if it was set aside for any of them.
- A system is refused for the first of these that applies: B has the wrong number of rows, B's rows differ in length, the primes run out for A's determinant, A is singular, or the primes run out for the numerators. So a singular matrix whose own bound is too large gives `OutOfPrimes`, as its determinant does.
- A prime that divides A's determinant is finished and counted like any other, and doesn't change a solution.
- From 32 rows, a solution or an inverse needs only the primes that it would without the factor that all of A's entries share. But it's refused with `OutOfPrimes` just when it would be with that factor left in.
- Otherwise a solution never needs fewer primes than A's determinant, even if B is zero or has no columns.
- `is_singular` takes the first eight primes, or the determinant's if those are fewer, and counts them all even if one would have shown a no. If they all give zero, it takes all of the determinant's primes, and reports the determinant's counts.
- `is_singular` fails with `OutOfPrimes` only if the first eight primes give zero and the determinant's bound is too large. So it can say no for a matrix whose determinant is refused.
- Rows and columns are counted from 0, in calls and in refusals.
