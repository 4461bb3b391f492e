// Polynomials that are known by their roots, in std's big integers.

import big

// Returns the coefficients, lowest power first. The last is 1.
pub fn with_roots(roots: [big.Integer]) -> List<big.Integer> {
  var coefficients: List<big.Integer> = [big.Integer.from_int(1)]
  for root in roots {
    coefficients.insert(0, big.Integer.from_int(0))
    for k in 0..coefficients.size - 1 {
      coefficients[k] = coefficients[k].sub(coefficients[k + 1].mul(root))
    }
  }

  coefficients
}
