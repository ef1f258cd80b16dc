// What a column's bytes mean, and why packing makes them mean the numbers that it was given.

part of chunk

spec fn column_size(bytes: [u8]) -> Int {
  require bytes.size > 8

  header_size + bytes[8] * row_size
}

spec fn is_column(bytes: [u8], numbers: [u64]) -> Bool {
  bytes.size > 8
    and bytes[8] <= 16
    and bytes.size == column_size(bytes)
    and numbers.size <= capacity
    and every i, number in numbers {
      number_in(bytes[header_size..], bytes.load_le64(0), Int(bytes[8]), i) == number
    }
}

spec fn mask_of(width: Width) -> u64 {
  if width == 0 { 0 } else { u64.max_value() >> (64 - 4 * width) }
}

// The word that lane k has in one row of bytes.
spec fn word(rows: [u8], k: Int, index: Int) -> u64 {
  at = index * row_size + 8 * k
  if 0 <= at and at + 8 <= rows.size { rows.load_le64(at) } else { 0 }
}

spec fn lane(rows: [u8], k: Int, count: Int) -> [u64] {
  opaque

  claim result.size == max(count, 0)
    and every index, each in result { each == word(rows, k, index) }

  range_list(0, count).map(index => word(rows, k, index))
}

spec fn field(low: u64, high: u64, shift: Int, width: Width) -> u64 {
  opaque

  require 0 <= shift < 64

  ((low >> shift) | (high <<% (-shift & 63))) & mask_of(width)
}

spec fn number_in(rows: [u8], least: u64, width: Width, index: Int) -> u64 {
  opaque

  if width == 0 or index < 0 { return least }
  (start, k) = (index / 8 * 4 * width, index % 8)
  field(word(rows, k, start / 64), word(rows, k, (start + 4 * width - 1) / 64), start % 64, width)
    +% least
}

// What each of a lane's numbers adds to the least.
spec fn excesses(numbers: [u64], least: u64, k: Int) -> [u64] {
  opaque

  require numbers.size == capacity and 0 <= k < 8
  claim result.size == 16 and every row, each in result { each == numbers[8 * row + k] -% least }

  range_list(0, 16).map(row => numbers[8 * row + k] -% least)
}

spec fn field_in(words: [u64], width: Width, row: Int) -> u64? {
  opaque

  if width == 0 or row < 0 { return none }
  start = row * 4 * width
  field(try words.get(start / 64), try words.get((start + 4 * width - 1) / 64), start % 64, width)
}

// Whether a lane's words hold its first numbers, and no other bits.
spec fn is_filled(words: [u64], numbers: [u64], width: Width, count: Int) -> Bool {
  0 <= count <= numbers.size
    and words.size == count * 4 * width / 64 + 1
    and words[words.size - 1] >> (count * 4 * width % 64) == 0
    and every row in 0..count { field_in(words, width, row) == numbers[row] }
}

proof fn fills_on(done: [u64], last: u64, numbers: [u64], width: Width, row: Int) {
  require width > 0 and 0 <= row < numbers.size and numbers[row] <= mask_of(width)
  require is_filled(done + [last], numbers, width, row)

  spec filled = row * 4 * width % 64
  spec joined = last | (numbers[row] <<% filled)
  spec after = if filled + 4 * width < 64 {
    done + [joined]
  } else {
    done + [joined] + [numbers[row] >> 1 >> (63 - filled)]
  }

  claim is_filled(after, numbers, width, row + 1)

  new_field_reads_back(last, numbers[row], filled, width)
  prove every earlier in 0..row {
    field_in(after, width, earlier) == field_in(done + [last], width, earlier)
  } by {
    start = earlier * 4 * width
    old_field_stays((done + [last])[start / 64], last, numbers[row], filled, start % 64, width)
  }
}

proof fn new_field_reads_back(last: u64, number: u64, filled: Int, width: Width) {
  require width > 0 and 0 <= filled < 64 and last >> filled == 0 and number <= mask_of(width)

  spec joined = last | (number <<% filled)
  spec spilled = number >> 1 >> (63 - filled)
  spec found = field(joined, if filled + 4 * width <= 64 { joined } else { spilled }, filled, width)
  claim found == number
  claim (if filled + 4 * width < 64 { joined } else { spilled }) >> ((filled + 4 * width) % 64) == 0

  prove every j in 0..64 { j < 4 * width or not has_bit(number, j) }

  bits_decide(found, number)

  top = if filled + 4 * width < 64 { joined } else { spilled }
  bits_decide(top >> ((filled + 4 * width) % 64), 0)
}

proof fn old_field_stays(low: u64, last: u64, number: u64, filled: Int, shift: Int, width: Width) {
  require width > 0 and 0 <= filled < 64 and 0 <= shift < 64

  spec joined = last | (number <<% filled)
  claim if shift + 4 * width <= filled {
    field(joined, joined, shift, width) == field(last, last, shift, width)
  }

  claim if 64 < shift + 4 * width <= 64 + filled {
    field(low, joined, shift, width) == field(low, last, shift, width)
  }

  if shift + 4 * width <= filled {
    bits_decide(field(joined, joined, shift, width), field(last, last, shift, width))
  } else {
    if 64 < shift + 4 * width <= 64 + filled {
      bits_decide(field(low, joined, shift, width), field(low, last, shift, width))
    }
  }
}

proof fn reads_back(rows: [u8], last: u64, numbers: [u64], least: u64, width: Width, index: Int) {
  require width > 0 and numbers.size == capacity and 0 <= index < capacity
  require is_filled(
    lane(rows, index % 8, width) + [last],
    excesses(numbers, least, index % 8),
    width,
    16,
  )
  claim number_in(rows, least, width, index) == numbers[index]

  prove field_in(lane(rows, index % 8, width) + [last], width, index / 8) == numbers[index] -% least
}

// Shifts by a variable are far easier to compare a bit at a time.
proof fn bits_decide(left: u64, right: u64) {
  require every j in 0..64 { has_bit(left, j) == has_bit(right, j) }
  claim left == right
}
