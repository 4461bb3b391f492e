# Notes

## Open questions
- SPEC.md doesn't say which characteristic polynomial it means. This package returns det(xI − A), whose leading coefficient is always 1, and not det(A − xI).
- SPEC.md doesn't say how large an entry may be, so an entry may be an integer of any size. But the 28-bit primes run out at a bound of about 58 million digits, and the call then fails with `OutOfPrimes`. Going further would take wider primes.
- SPEC.md calls for the same elimination in every lane, but doesn't say of what. For a large matrix, each lane eliminates the matrix's moments, which are found once in exact integers, and not its entries. Every prime up to the bound still gets its own lane.
- SPEC.md says to reduce by multiplication and shifts. Some loops multiply by a prime's reciprocal in floats instead. None of the eliminations divides to reduce.

## Rules that must always hold
1. Every determinant and every coefficient is exactly what plain big-integer arithmetic gives, with the right sign.
2. A singular matrix has determinant 0, and no other matrix has, whichever primes divide its determinant.
3. Work never stops until the product of the primes exceeds twice a proven bound on the answer's size.
4. A lane that hits a zero pivot is finished separately. It's never dropped, and it never spoils another lane.
5. The count of primes that's reported is the count that was needed, and no prime is counted twice.

## Other rules
- A matrix with no rows has determinant 1 and characteristic polynomial 1.
- A determinant with a row or a column of zeros needs no primes, since its bound is 0.
- The bound is rounded up, to a whole number and by up to 1 part in 2^29. So an answer that's just under half of a product of primes may take one prime more than its exact bound would.
- The primes are always the largest below 2^28, in order, so a matrix gives the same counts on every machine.
- A lane isn't set aside for a zero that all the lanes still at work share. They swap rows together.
- `primes_set_aside` counts the zero pivots of whichever elimination finished the matrix. That's chosen from the matrix alone, never by the machine or at random.
