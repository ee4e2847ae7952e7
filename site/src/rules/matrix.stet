// A square matrix, with just what a least-squares fit needs.

pub type Matrix { size: Size, cells: List<F64> }

pub fn Matrix.zero(size: Size) -> Matrix { Matrix { size, cells: List.filled(size * size, 0.0) } }

pub fn Matrix.at(self, row: Size, column: Size) -> F64 { @cells[row * @size + column] }

pub fn Matrix.add(edit self, row: Size, column: Size, amount: F64) {
  @cells[row * @size + column] += amount
}

pub fn Matrix.times(self, vector: [F64]) -> List<F64> {
  List.filled_by(@size, row => {
    var total = 0.0
    for column, value in vector { total += @at(row, column) * value }
    total
  })
}

// Gauss-Jordan elimination. The matrix has to be positive definite, so no rows need swapping.
pub fn Matrix.inverse(take self) -> Matrix {
  var left = self
  var right = Matrix.zero(left.size)
  for i in 0..left.size { right.add(i, i, 1.0) }

  for pivot in 0..left.size {
    scale = 1.0 / left.at(pivot, pivot)
    left.scale_row(pivot, scale)
    right.scale_row(pivot, scale)
    for row in 0..left.size {
      if row == pivot { continue }
      factor = -left.at(row, pivot)
      left.add_row(row, pivot, factor)
      right.add_row(row, pivot, factor)
    }
  }

  right
}

fn Matrix.scale_row(edit self, row: Size, factor: F64) {
  for column in 0..@size { @cells[row * @size + column] *= factor }
}

fn Matrix.add_row(edit self, target: Size, source: Size, factor: F64) {
  for column in 0..@size { @add(target, column, factor * @at(source, column)) }
}
