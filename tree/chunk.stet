// Packs up to 128 sorted entries into as few bits each as their spread allows.
//
// A chunk is a column of keys and then a column of values. A column has its least number as a u64,
// a byte for its width in nibbles, and then what each number adds to the least, in that width.
// Number i belongs to lane i % 8. Each lane's 16 numbers fill that lane of as many rows of eight
// u64s as the width, lowest bits first, so vectors pack and unpack them with shifts alone. A short
// chunk repeats its last entry.

part proofs/chunk

import ./entries { Part }

pub const capacity = 128
const header_size = 9
const row_size = 64
pub const max_size = 2 * (header_size + 16 * row_size)

pub type Numbers = [u64; capacity]
type Width = Int where 0 <= it <= 16

// Whether some bytes are a chunk that starts with these keys and values.
pub spec fn is_packing(bytes: [u8], keys: [u64], values: [u64]) -> Bool {
  bytes.size > 8
    and column_size(bytes) <= bytes.size
    and is_column(bytes[..column_size(bytes)], keys)
    and is_column(bytes[column_size(bytes)..], values)
}

pub fn pack(entries: Part, edit out: List<u8>) {
  require 0 < entries.size() <= capacity
  proved require entries.is_in_order()
  claim out.size > old out.size and out[..old out.size] == old out
  claim is_packing(out[old out.size..], entries.keys, entries.values)

  if entries.size() == capacity {
    pack_whole(entries.keys, entries.values, edit out)
  } else {
    pack_whole(padded(entries.keys), padded(entries.values), edit out)
  }
}

fn padded(numbers: [u64]) -> Numbers {
  claim result[..numbers.size] == numbers
    and every i in numbers.size..capacity { result[i] == numbers[numbers.size - 1] }

  var whole = [numbers[numbers.size - 1]; capacity]
  whole[..numbers.size].copy_from(numbers)
  whole
}

simd fn pack_whole(keys: [u64], values: [u64], edit out: List<u8>) {
  require keys.size == capacity, values.size == capacity
  proved require every key in keys { keys[0] <= key <= keys[capacity - 1] }
  claim out.size > old out.size and out[..old out.size] == old out
  claim is_packing(out[old out.size..], keys, values)

  var lows = [u64.max_value(); 8], highs = [u64(0); 8]
  for row in 0..16 {
    invariant every k in 0..8 {
      every done in 0..row { lows[k] <= values[8 * done + k] <= highs[k] }
    }

    for k in 0..8 {
      lows[k] = min(lows[k], values[8 * row + k])
      highs[k] = max(highs[k], values[8 * row + k])
    }
  }

  var least = u64.max_value(), greatest: u64 = 0
  for k in 0..8 { least = min(least, lows[k]) }
  for k in 0..8 { greatest = max(greatest, highs[k]) }
  prove every k in 0..8 { least <= lows[k] and highs[k] <= greatest }
  pack_column(keys, keys[0], keys[capacity - 1], edit out)
  pack_column(values, least, greatest, edit out)
}

// No number is outside `least` to `greatest`, so no subtraction here wraps.
simd fn pack_column(numbers: [u64], least: u64, greatest: u64, edit out: List<u8>) {
  require numbers.size == capacity
  proved require every number in numbers { least <= number <= greatest }
  claim out.size > old out.size and out[..old out.size] == old out
  claim is_column(out[old out.size..], numbers)

  width = width_of(greatest - least)
  out.grow_by(header_size + width * row_size, 0)
  edit column = out[out.size - header_size - width * row_size..]
  column.store_le64(0, least)
  column[8] = u8(width)
  pack_rows(numbers, least, width, edit column[header_size..])
}

inline fn width_of(spread: u64) -> Width {
  claim spread <= mask_of(result)

  (spread.bit_width() + 3) / 4
}

inline fn pack_rows(numbers: [u64], least: u64, width: Width, edit rows: [u8]) {
  require numbers.size == capacity, rows.size == width * row_size
  proved require every number in numbers { least <= number <= least + mask_of(width) }
  claim every i, number in numbers { number_in(rows, least, width, i) == number }

  var words = [u64(0); 8], filled = 0, at = 0
  for row in 0..16 {
    invariant filled == row * 4 * width % 64 and at == row * 4 * width / 64 * row_size
    invariant width == 0 or every k in 0..8 {
      is_filled(lane(rows, k, at / row_size) + [words[k]], excesses(numbers, least, k), width, row)
    }

    spec (rows_before, words_before, filled_before, at_before) = (rows, words, filled, at)
    var excess = [u64(0); 8]
    for k in 0..8 { excess[k] = numbers[8 * row + k] -% least }
    for k in 0..8 { words[k] |= excess[k] <<% filled }
    spec joined = words
    prove every k in 0..8 {
      excess[k] == excesses(numbers, least, k)[row]
        and joined[k] == words_before[k] | (excess[k] <<% filled)
    }

    filled += 4 * width
    if filled >= 64 {
      store_row(words, at, edit rows)
      at += row_size
      filled -= 64

      // The bits that didn't fit start the next words. Two shifts can drop all 64.
      shift = 4 * width - filled - 1
      for k in 0..8 { words[k] = excess[k] >> 1 >> shift }
    }

    prove every k in 0..8 {
      if width > 0 {
        is_filled(
          lane(rows, k, at / row_size) + [words[k]],
          excesses(numbers, least, k),
          width,
          row + 1,
        )
      }
    } by {
      fills_on(
        lane(rows_before, k, at_before / row_size),
        words_before[k],
        excesses(numbers, least, k),
        width,
        row,
      )
    }
  }

  prove every i, number in numbers { number_in(rows, least, width, i) == number } by {
    if width > 0 { reads_back(rows, words[i % 8], numbers, least, width, i) }
  }
}

inline fn store_row(words: [u64; 8], at: Size, edit rows: [u8]) {
  require at + row_size <= rows.size
  proved require at % row_size == 0
  claim every k in 0..8 {
    lane(rows, k, at / row_size + 1) == lane(old rows, k, at / row_size) + [words[k]]
  }

  edit bytes = rows[at..at + row_size]
  for k in 0..8 { bytes.store_le64(8 * k, words[k]) }
  prove every k in 0..8 { rows.load_le64(at + 8 * k) == words[k] }
  prove every before in 0..at - 7 { rows.load_le64(before) == (old rows).load_le64(before) }
}

// The two columns of a chunk, still packed.
pub data Chunk { keys: Column, values: Column }

pub type Column { least: u64, width: Width, rows: [u8] } where rows.size == width * row_size

pub spec fn Column.starts_with(self, numbers: [u64]) -> Bool {
  numbers.size <= capacity and every i, number in numbers { @number(i) == number }
}

pub spec fn Column.number(self, index: Int) -> u64 { number_in(@rows, @least, @width, index) }

// Returns none if the bytes aren't a chunk.
pub fn Chunk.of(bytes: [u8]) -> Chunk? {
  claim every keys: List<u64> {
    every values: List<u64> {
      if is_packing(bytes, keys, values) {
        result is some(chunk) and chunk.keys.starts_with(keys) and chunk.values.starts_with(values)
      }
    }
  }

  keys = try Column.at_start_of(bytes)
  rest = bytes[header_size + keys.rows.size..]
  values = try Column.at_start_of(rest)
  if rest.size == header_size + values.rows.size { Chunk { keys, values } } else { none }
}

fn Column.at_start_of(bytes: [u8]) -> Column? {
  width = try Width.of(try bytes.get(8))
  rows = try bytes.slice(header_size, header_size + width * row_size)
  Column { least: bytes.load_le64(0), width, rows }
}

pub simd fn Column.unpack(self, edit numbers: Numbers) {
  claim every i in 0..capacity { numbers[i] == @number(i) }

  if @width == 0 { return numbers.fill(@least) }
  mask = u64.max_value() >> (64 - 4 * @width)
  for row in 0..16 {
    invariant every i in 0..8 * row { numbers[i] == @number(i) }

    // If a number is all in one word, that's read twice, and the mask drops what was rotated in.
    start = row * 4 * @width
    low = @rows.chunk(start >> 6, row_size)
    high = @rows.chunk((start + 4 * @width - 1) >> 6, row_size)
    shift = start & 63
    for k in 0..8 {
      invariant every i in 0..8 * row + k { numbers[i] == @number(i) }

      bits = (low.load_le64(8 * k) >> shift) | (high.load_le64(8 * k) <<% (-shift & 63))
      numbers[8 * row + k] = (bits & mask) +% @least
      prove low.load_le64(8 * k) == word(@rows, k, start / 64)
        and high.load_le64(8 * k) == word(@rows, k, (start + 4 * @width - 1) / 64)
      prove numbers[8 * row + k] == @number(8 * row + k)
    }
  }
}
