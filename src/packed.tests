test "numbers come back as they were packed" (numbers: List<Natural>) {
  packed = Packed(numbers)
  for at, number in numbers { expect packed.get(at) == number }
}

test "each number takes as many bytes as the largest needs" {
  (largest, bytes) = each((0, 0), (1, 1), (255, 1), (256, 2), (1 << 32, 5), (Int.max_value(), 8))
  packed = Packed([0, Natural(largest), 0])
  expect packed.bytes.size == 3 * bytes and packed.get(1) == largest
}
