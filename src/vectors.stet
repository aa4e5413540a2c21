// The small amount of linear algebra that's done between passes.

import math

pub type Vector = List<F64>

// What's left of a vector that has lost all but this much of its length is only rounding error.
const negligible = 1e-10

// Jacobi's method doubles its correct digits in each sweep, so this is more than F64 needs.
const sweeps = 10

pub fn add_multiple(edit to: [F64], factor: F64, from: [F64]) {
  require to.size == from.size

  for i, x in from { to[i] += factor * x }
}

fn length(vector: [F64]) -> F64 { math.dot(vector, vector).sqrt() }

// Gives each vector a length of 1, at right angles to those before it. One that adds no new
// direction becomes zero.
pub fn orthonormalize(edit vectors: [Vector]) {
  for i in 0..vectors.size {
    var vector = replace(edit vectors[i], [])
    original = length(vector)

    // The second round removes the rounding error of the first.
    for _ in 0..2 {
      for earlier in vectors[..i] {
        add_multiple(edit vector, -math.dot(vector, earlier), earlier)
      }
    }

    remaining = length(vector)
    is_new = remaining > negligible * original
    vectors[i] = vector.map(x => if is_new { x / remaining } else { 0.0 })
  }
}

// Returns the eigenvectors of a small symmetric matrix, from the highest eigenvalue to the lowest.
pub fn eigenvectors(take matrix: List<Vector>) -> List<Vector> {
  size = matrix.size
  var axes = List.filled_by(size, i => List.filled_by(size, j => if i == j { 1.0 } else { 0.0 }))
  for _ in 0..sweeps {
    for p in 0..size {
      for q in p + 1..size {
        if matrix[p][q] == 0.0 { continue }

        // Turning axes p and q by this angle makes their shared entry zero.
        angle = 0.5 * (2.0 * matrix[p][q] / (matrix[p][p] - matrix[q][q])).atan()
        (cos, sin) = (angle.cos(), angle.sin())
        for edit row in matrix { (row[p], row[q]) = turned(row[p], row[q], cos, sin) }
        for k in 0..size {
          (matrix[p][k], matrix[q][k]) = turned(matrix[p][k], matrix[q][k], cos, sin)
          (axes[p][k], axes[q][k]) = turned(axes[p][k], axes[q][k], cos, sin)
        }
      }
    }
  }

  List.filled_by(size, i => i).sorted_by(i => -matrix[i][i]).map(i => axes[i])
}

fn turned(x: F64, y: F64, cos: F64, sin: F64) -> (F64, F64) {
  (cos * x + sin * y, cos * y - sin * x)
}
