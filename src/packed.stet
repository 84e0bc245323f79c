// A list of numbers, each of which takes only as many bytes as the largest needs.

pub type Natural = Int where it >= 0

// `bytes` has the lowest byte of each number, then the next byte of each, and so on.
pub type Packed { pub readonly size: Size, bytes: List<u8> }

pub spec fn Packed.number(self, at: Int) -> Natural {
  Natural.of(number_in(@bytes, @size, at)) else 0
}

spec fn number_in(bytes: [u8], size: Int, at: Int) -> Int {
  decreases bytes.size

  if not (0 <= at < size <= bytes.size) { return 0 }
  bytes[at] + 256 * number_in(bytes[size..], size, at)
}

pub fn Packed.new(numbers: [Natural]) -> Packed {
  claim result.size == numbers.size
  claim every at, number in numbers { result.number(at) == number }

  Packed { size: numbers.size, bytes: pack(numbers) }
}

fn pack(numbers: [Natural]) -> List<u8> {
  claim every at, number in numbers { number_in(result, numbers.size, at) == number }

  if numbers.all(number => number == 0) { return [] }

  // allow(may-not-terminate): each call has a byte less of every number.
  higher = pack(numbers.map(number => Natural(number / 256)))
  numbers.map(number => u8(number % 256)) + higher
}

pub fn Packed.get(self, at: Size) -> Natural {
  require at < @size
  claim result == @number(at)

  unpack(@bytes, @size, at)
}

fn unpack(bytes: [u8], size: Size, at: Size) -> Natural {
  require at < size
  claim result == number_in(bytes, size, at)
  decreases bytes.size

  // allow(deep-input): a number has eight bytes at most.
  if bytes.size < size { 0 } else { bytes[at] + 256 * unpack(bytes[size..], size, at) }
}
