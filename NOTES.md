# Notes

## Open questions
- **May `is_singular` ever give a wrong yes, to be quick?** Its ticket expects the first eight primes to do for every matrix. But eight zeros only show that those primes divide the determinant, as they do for the 1 × 1 matrix of their product, which isn't singular. Rules 2 and 3 outrank the ticket, so just when all eight give zero, it goes on to all of the determinant's primes. So a yes is no quicker than the determinant. A quick yes that might be wrong would need SPEC.md to change.
- **Should SPEC.md's "work never stops until…" name the early no?** The ticket's cases 5 and 6 require it, and it's exact, so rule 3 now allows it.

## Rules that must always hold
1. Every determinant, coefficient, solution and inverse is exactly what plain big-integer arithmetic gives, with the right sign.
2. A singular matrix has determinant 0, and no other matrix has, whichever primes divide its determinant. `is_singular` says yes for just those matrices.
3. Work never stops until the product of the primes exceeds twice a proven bound on the answer's size. For a solution or an inverse, that bound covers every number that's rebuilt. `is_singular` says yes only past the determinant's bound. It may say no sooner, but only for a remainder that isn't zero, which settles it.
4. A lane that hits a zero pivot is finished separately. It's never dropped, and it never spoils another lane.
5. The count of primes that's reported is the count that was needed, and no prime is counted twice.
6. A times a solution's numerators equals its denominator times B, exactly, and the denominator is the least positive one that can do so.
7. A system of the right shape is refused as singular just when A's determinant is 0, whatever B is, and whichever primes divide that determinant.
8. `is_singular` never needs more primes than the determinant of the same matrix, and never refuses a matrix that the determinant accepts.

## Other rules
- The characteristic polynomial is det(xI − A), whose leading coefficient is always 1.
- An entry may be an integer of any size. The 28-bit primes run out at a bound of about 58 million digits, and a call that needs more then fails with `OutOfPrimes`.
- Lanes may eliminate a matrix's moments in place of its entries, and may reduce by a prime's reciprocal, so long as that's exact. Every prime up to the bound still gets its own lane.
- A matrix with no rows has determinant 1 and characteristic polynomial 1. It isn't singular, and its solution and its inverse have no rows, over 1.
- A determinant with a row or a column of zeros needs no primes, since its bound is 0. Nor does `is_singular`.
- The bound is rounded up, to a whole number and by up to 1 part in 2^29. So an answer that's just under half of a product of primes may take one prime more than its exact bound would.
- The primes are always the largest below 2^28, in order, so a matrix gives the same counts on every machine.
- A lane isn't set aside for a zero that all the lanes still at work share. They swap rows together.
- `primes_set_aside` counts the zero pivots of whichever elimination finished the matrix. That's chosen from the matrix alone, never by the machine or at random. For a solution or an inverse, it's the elimination that found the numerators.
- A system is refused for the first of these that applies: B has the wrong number of rows, B's rows differ in length, the primes run out for A's determinant, A is singular, or the primes run out for the numerators. So a singular matrix whose own bound is too large gives `OutOfPrimes`, as its determinant does.
- A prime that divides A's determinant is finished and counted like any other, and doesn't change a solution.
- A solution never needs fewer primes than A's determinant, even if B is zero or has no columns.
- `is_singular` takes the first eight primes, or the determinant's if those are fewer, and counts them all even if one would have shown a no. If they all give zero, it takes all of the determinant's primes, and reports the determinant's counts.
- `is_singular` fails with `OutOfPrimes` only if the first eight primes give zero and the determinant's bound is too large. So it can say no for a matrix whose determinant is refused.
- Rows and columns are counted from 0, in calls and in refusals.
