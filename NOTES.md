# Notes

## Rules that must always hold
1. Every determinant, coefficient, solution and inverse is exactly what plain big-integer arithmetic gives, with the right sign, whichever primes divide the determinant. So a singular matrix has determinant 0, and no other matrix has.
2. Work never stops until the product of the primes exceeds twice a proven bound on every number that's rebuilt.
3. A lane that hits a zero pivot is finished separately. It's never dropped, and it never spoils another lane.
4. The count of primes that's reported is the count that was needed, and no prime is counted twice. One that divides the determinant is finished and counted like any other.
5. A times a solution's numerators equals its denominator times B, exactly, and the denominator is the least positive one that can do so.
6. A system of the right shape is refused as singular just when A's determinant is 0, whatever B is.
7. `is_singular` says yes just when the determinant is 0, and only past the determinant's bound, where it reports the determinant's counts. It may say no sooner, but only for a remainder that isn't zero, which settles it. It never needs more primes than the determinant, and never refuses a matrix that the determinant accepts.

## Other rules
- A matrix with no rows has determinant 1 and characteristic polynomial 1. It isn't singular, and its solution and its inverse have no rows, over 1.
- A row or a column of zeros makes the determinant's bound 0, so the determinant and `is_singular` then need no primes.
- The bound is rounded up, to a whole number and by up to 1 part in 2^29. So an answer that's just under half of a product of primes may take one prime more than its exact bound would.
- The primes are always the largest below 2^28, in order, and the elimination is chosen from the matrix alone, never by the machine or at random. So a matrix gives the same counts on every machine.
- Lanes may eliminate a matrix's moments or its parts in place of its entries, and may reduce by a prime's reciprocal, so long as that's exact. Every prime up to the bound still gets its own lane.
- `primes_set_aside` counts the zero pivots of whichever elimination finished the matrix, or found a solution's numerators. A zero that all the lanes still at work share doesn't count, since they swap rows together. If the matrix was split into parts, a prime counts once if it was set aside for any of them.
- A solution or an inverse never needs fewer primes than A's determinant, even if B is zero or has no columns, except that from 32 rows it needs only those that it would without the factor that all of A's entries share. It's still refused with `OutOfPrimes` just when it would be with that factor left in.
