# Reviews
The three bugs of speed below have since been mended, and so have the slow sparse matrices and repeated rows. README.md lists what's still slow.

## 2027-01-09, at 08acb91
No wrong answer, wrong refusal or panic was found. There's one bug, and it's of speed. Times are for the optimized build, on four cores of an EPYC with AVX-512.

### Bug: one long entry makes a large matrix take minutes in place of seconds
**Input:** a matrix of 2,000 rows with random entries from −999 to 999, and 10^18 in place of the one at row 0, column 0. A weight or a penalty could be that large, and it fits in an Int.

**Right:** about the 5 s that the matrix takes without that entry, since it adds only two primes to 1,047. The polynomial is linear in any one entry, so two calls of this package, with 0 and with 1 there, gave the very same coefficients in 10 s, as p0 + 10^18 (p1 − p0). README.md's times don't warn of this.

**Seen:** `characteristic_polynomial` took over four minutes, and `determinant` over one. Their answers were right, and it was the same with the entry at row 1,000, column 666.

| That one entry | Primes | Determinant | Polynomial |
|-:|-:|-:|-:|
| 0 | 1,047 | 4.4 s | 5 s |
| 10^6 | 1,048 | not timed | 17 s |
| 10^9 | 1,048 | not timed | 31 s |
| 10^18 | 1,049 | 64 s | 251 s |

With 1,500 rows, one entry of 10^19 + 7 takes the polynomial from 1.6 s to 77 s, and the determinant from 1.4 s to 17 s.

### For the owner to decide
README.md or NOTES.md names each of these, so they aren't counted as bugs.
- **Some everyday sparse matrices have very slow polynomials.** A 45 × 45 grid's matrix (2,025 rows, with 4 on the diagonal and −1 for each neighbour) takes 104 s, and its determinant 10 s. With 2,000 rows, a random permutation takes 31 s and the identity 23 s, but a tridiagonal matrix takes 0.14 s.
- **A yes from `is_singular` is no quicker than the determinant,** though its ticket hoped so. With two equal rows among 2,000, it takes 4.4 s against 4.1 s. This is the first open question in NOTES.md.
- **A large inverse takes a great deal of memory, and no size is refused for that.** 600 random rows of three digits took 2.3 GB, counting the caller's printed copy. It grows with the cube of the rows, so 2,000 would need about 60 GB, which wasn't tried.
- **Cancelling a very long solution is slow.** One equation with numbers of a million digits takes 46 s, and its determinant 1.8 s.

### What was tried
All of it went through a separate program that added the package. Determinants and polynomials were checked by a plain elimination modulo a prime that the package never uses. Solutions were multiplied back modulo another, and checked for lowest terms.
- About 15,800 generated matrices of up to 330 rows, some with AVX-512 and some without, through the determinant, `is_singular`, the polynomial, solving with 0 to 33 columns, and up to 41 rows the inverse. They were dense, sparse, banded, triangular, circulant, of low rank, made of repeated blocks, permutations, companions and Laplacians. Entries sat at powers of 2 and of 10, and at multiples of the first primes. Rows were shuffled, repeated, and multiplied by those primes. Up to 30 rows, the determinant's count of primes was compared with Hadamard's exact bound.
- Answers on both sides of a product of primes and of half of it, for 1 to 200 primes.
- `is_singular` on 255 to 513 rows, where seven or all eight of the first primes divide the determinant.
- Cancelling Fibonacci numbers, and limbs of all zeros or all nines. A right-hand side with a million columns, and one with a single entry of 50,000 digits.
- Hilbert's, Vandermonde's, Pascal's and Hadamard's matrices, a tree's, one long column, and one entry of 100,000 digits.
- Empty and misshapen input, odd text for `Integer.parse`, the ends of Int, and twelve tasks calling on one matrix.

## 2027-01-09, a second review, at 4b4dbcd
No wrong answer, wrong refusal or panic was found. There are two more bugs of speed, and the one above is still open. Times are for the optimized build, on four cores of an EPYC with AVX-512.

### Bug: a tridiagonal matrix takes minutes at some sizes, and under a second at the next
**Input:** the matrix of a rod with fixed ends, of n rows. It has 2 on the diagonal and −1 beside it, except that its first and last rows and columns are the identity's.

**Right:** about 0.2 s for the polynomial of 2,001 rows, as for 2,000 and 2,002. Swapping rows 0 and 1, and columns 0 and 1, can't change the polynomial, and then it does take 0.2 s. README.md only warns of *many* independent vectors for one eigenvalue. This has two, and so has the swapped one.

**Seen:** the right answers, but at some sizes the polynomial took over 400 times as long, with 13 times the memory.

| Rows | Determinant | Polynomial | Memory |
|-:|-:|-:|-:|
| 2,000 | 0.12 s | 0.17 s | 86 MB |
| **2,001** | 5.7 s | 78 s | 1.1 GB |
| 2,001, swapped | 0.12 s | 0.2 s | 87 MB |
| 2,002 | 0.12 s | 0.18 s | 86 MB |
| 3,000 | 0.34 s | 0.51 s | 175 MB |
| **3,001** | 32 s | 387 s | 2.5 GB |

1,001, 1,025 and 2,009 rows were slow too. So was a dense matrix, of 1,500 rows with random entries from −999 to 999. With zeros in columns 0 and 17, its polynomial took 1.9 s. With zeros in columns 0 and 16 it took 79 s, though that one's transpose took 1.9 s.

### Bug: an inverse takes minutes if the entries share a factor
**Input:** `inverse` of 100 A, where A has 800 rows of random entries from −999 to 999. Whole prices that are given in cents would look like that.

**Right:** about 20 s at most. It's just A's inverse over 100, which takes 9 s, and it needs 590 primes against 400. Its denominator has 3,199 digits against 3,197. README.md only warns of slow cancelling for very long answers.

**Seen:** it took 209 s. With 500 rows, A took 2 to 4 s, 2 A took 12 s, 100 A took 33 to 38 s, and 1,000 A took 50 s. The answers were right.

### For the owner to decide
README.md names each of these, so they aren't counted as bugs.
- **One more repeated row can make `is_singular` 18 times slower.** Among 2,000 random rows of three digits, it takes 5 s with 1, 8 or 16 rows repeated, and 94 s with 17. README.md names matrices of low rank, but gives their cost only for the polynomial, and this one has rank 1,983.
- **Time grows faster than the square of a very long answer's length.** A 1 × 1 determinant takes 2 s for a million digits, 9 s for two million, and about 80 s for four million. So the 58 million that are allowed would take over four hours, which wasn't tried. 58.4 million are refused with `OutOfPrimes`.

### What was tried
A separate program added the package. Determinants and polynomials were checked modulo a prime that the package never uses, and solutions and inverses were multiplied back modulo it.
- Other builds, on about 370 generated matrices, nearly all of under 140 rows and the largest of 418. Each went through the optimized build and some of these: `--dev`, `--debug`, `--min`, `--no-avx512`, a single core, JavaScript and Wasm. All gave right answers and the same counts of primes. Node itself crashed on 11 of the Wasm runs, and those passed with its `--no-turbo-fast-api-calls`. A build for ARM couldn't be made here.
- Those matrices were dense, sparse, banded, skew-symmetric or triangular, or had a corner of zeros, columns of the identity, or rows that are equal modulo one of the first primes.
- Larger matrices than before: a dense one of 4,099 rows, and sparse ones of 4,100 and 8,193.
- A long row together with a long column, inverses of matrices of 0 and 1 and of ±1, and solving or inverting the matrices of TICKET.md's cases 5 and 6.
- Stopping an inverse partway, 20 times, by a limit on its time or its memory. The next call was right each time. 15,000 calls in one process stayed within 17 MB.
