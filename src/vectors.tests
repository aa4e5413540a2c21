import random

test "vectors end up at right angles, and a repeated direction becomes zero" {
  var vectors: List<Vector> = [[3.0, 4.0, 0.0], [0.3, 0.4, 0.0], [0.0, 0.0, 0.0], [3.0, 4.0, 2.0]]
  orthonormalize(edit vectors)

  expected = [[0.6, 0.8, 0.0], [0.0, 0.0, 0.0], [0.0, 0.0, 0.0], [0.0, 0.0, 1.0]]
  for i, vector in vectors {
    for k, x in vector { expect (x - expected[i][k]).abs() < 1e-12 }
  }
}

// Small whole entries give ties on the diagonal, zeros off it, and repeated eigenvalues.
test "the matrix only stretches each eigenvector, and the highest comes first" (seed: u32) {
  var rng = random.new(seed)
  size = 1 + rng.below(16)
  var matrix = List.filled(size, List.filled(size, 0.0))
  for i in 0..size {
    for j in 0..=i {
      matrix[i][j] = F64(rng.below(3) - 1)
      matrix[j][i] = matrix[i][j]
    }
  }

  var previous = F64.infinity()
  for axis in eigenvectors(matrix) {
    var image = matrix.map(row => math.dot(row, axis))
    value = math.dot(image, axis)
    add_multiple(edit image, -value, axis)

    expect length(image) < 1e-6 and (length(axis) - 1.0).abs() < 1e-9
    expect value <= previous + 1e-9
    previous = value
  }
}
