test "Student's t is within 0.5% of the published table" {
  published = [
    (1, 12.706), (2, 4.303), (3, 3.182), (4, 2.776), (5, 2.571), (6, 2.447), (10, 2.228),
    (30, 2.042), (120, 1.98), (1000, 1.962),
  ]
  for (freedom, value) in published { expect (t_value(freedom) / value - 1.0).abs() < 0.005 }
}
