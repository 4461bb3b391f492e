# Reviews

## 2027-01-09, at 08acb91
No wrong answer, wrong refusal or panic was found. There's one bug, and it's of speed. Times are for the optimized build, on four cores of an EPYC with AVX-512.

### Bug: one long entry makes a large matrix take minutes in place of seconds
**Input:** a matrix of 2,000 rows with random entries from −999 to 999, and 10^18 in place of the one at row 0, column 0. A weight or a penalty could be that large, and it fits in an Int.

**Right:** about the 5 s that the matrix takes without that entry, since it adds only two primes to 1,047. The polynomial is linear in any one entry, so two calls of this package, with 0 and with 1 there, gave the very same coefficients in 10 s, as p0 + 10^18 (p1 − p0). README.md's times don't warn of this.

**Seen:** `characteristic_polynomial` took over four minutes, and `determinant` over one. Their answers were right, and it was the same with the entry at row 1,000, column 666.

| That one entry | Primes | Determinant | Polynomial |
|-:|-:|-:|-:|
| 0 | 1,047 | 4.4 s | 5 s |
| 10^6 | 1,048 | not timed | 17 s |
| 10^9 | 1,048 | not timed | 31 s |
| 10^18 | 1,049 | 64 s | 251 s |

With 1,500 rows, one entry of 10^19 + 7 takes the polynomial from 1.6 s to 77 s, and the determinant from 1.4 s to 17 s.

### For the owner to decide
README.md or NOTES.md names each of these, so they aren't counted as bugs.
- **Some everyday sparse matrices have very slow polynomials.** A 45 × 45 grid's matrix (2,025 rows, with 4 on the diagonal and −1 for each neighbour) takes 104 s, and its determinant 10 s. With 2,000 rows, a random permutation takes 31 s and the identity 23 s, but a tridiagonal matrix takes 0.14 s.
- **A yes from `is_singular` is no quicker than the determinant,** though its ticket hoped so. With two equal rows among 2,000, it takes 4.4 s against 4.1 s. This is the first open question in NOTES.md.
- **A large inverse takes a great deal of memory, and no size is refused for that.** 600 random rows of three digits took 2.3 GB, counting the caller's printed copy. It grows with the cube of the rows, so 2,000 would need about 60 GB, which wasn't tried.
- **Cancelling a very long solution is slow.** One equation with numbers of a million digits takes 46 s, and its determinant 1.8 s.

### What was tried
All of it went through a separate program that added the package. Determinants and polynomials were checked by a plain elimination modulo a prime that the package never uses. Solutions were multiplied back modulo another, and checked for lowest terms.
- About 15,800 generated matrices of up to 330 rows, some with AVX-512 and some without, through the determinant, `is_singular`, the polynomial, solving with 0 to 33 columns, and up to 41 rows the inverse. They were dense, sparse, banded, triangular, circulant, of low rank, made of repeated blocks, permutations, companions and Laplacians. Entries sat at powers of 2 and of 10, and at multiples of the first primes. Rows were shuffled, repeated, and multiplied by those primes. Up to 30 rows, the determinant's count of primes was compared with Hadamard's exact bound.
- Answers on both sides of a product of primes and of half of it, for 1 to 200 primes.
- `is_singular` on 255 to 513 rows, where seven or all eight of the first primes divide the determinant.
- Cancelling Fibonacci numbers, and limbs of all zeros or all nines. A right-hand side with a million columns, and one with a single entry of 50,000 digits.
- Hilbert's, Vandermonde's, Pascal's and Hadamard's matrices, a tree's, one long column, and one entry of 100,000 digits.
- Empty and misshapen input, odd text for `Integer.parse`, the ends of Int, and twelve tasks calling on one matrix.
