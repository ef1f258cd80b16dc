// Packs up to 128 sorted entries into as few bits each as their spread allows.
//
// A chunk is a column of keys and then a column of values. A column has its least number as a u64,
// a byte for its width in nibbles, and then what each number adds to the least, in that width.
// Number i belongs to lane i % 8. Each lane's 16 numbers fill that lane of as many rows of eight
// u64s as the width, lowest bits first, so vectors pack and unpack them with shifts alone. A short
// chunk repeats its last entry.

import ./entries { Part }

pub const capacity = 128
const header_size = 9
const row_size = 64
pub const max_size = 2 * (header_size + 16 * row_size)

pub type Numbers = [u64; capacity]
type Width = Int where 0 <= it <= 16

pub fn pack(entries: Part, edit out: List<u8>) {
  require 0 < entries.size() <= capacity

  if entries.size() == capacity {
    pack_whole(entries.keys, entries.values, edit out)
  } else {
    pack_whole(padded(entries.keys), padded(entries.values), edit out)
  }
}

fn padded(numbers: [u64]) -> Numbers {
  var whole = [numbers[numbers.size - 1]; capacity]
  whole[..numbers.size].copy_from(numbers)
  whole
}

simd fn pack_whole(keys: [u64], values: [u64], edit out: List<u8>) {
  require keys.size == capacity, values.size == capacity

  var lows = [u64.max_value(); 8], highs = [u64(0); 8]
  for row in 0..16 {
    for k in 0..8 {
      lows[k] = min(lows[k], values[8 * row + k])
      highs[k] = max(highs[k], values[8 * row + k])
    }
  }

  var least = u64.max_value(), greatest: u64 = 0
  for k in 0..8 { least = min(least, lows[k]) }
  for k in 0..8 { greatest = max(greatest, highs[k]) }
  pack_column(keys, keys[0], keys[capacity - 1], edit out)
  pack_column(values, least, greatest, edit out)
}

// No number is outside `least` to `greatest`, so no subtraction here wraps.
simd fn pack_column(numbers: [u64], least: u64, greatest: u64, edit out: List<u8>) {
  require numbers.size == capacity

  width = ((greatest - least).bit_width() + 3) / 4
  out.grow_by(header_size + width * row_size, 0)
  edit column = out[out.size - header_size - width * row_size..]
  column.store_le64(0, least)
  column[8] = u8(width)

  var words = [u64(0); 8], filled = 0, at = header_size
  for row in 0..16 {
    var excess = [u64(0); 8]
    for k in 0..8 { excess[k] = numbers[8 * row + k] -% least }
    for k in 0..8 { words[k] |= excess[k] <<% filled }
    filled += 4 * width
    if filled >= 64 {
      edit bytes = column[at..at + row_size]
      for k in 0..8 { bytes.store_le64(8 * k, words[k]) }
      at += row_size
      filled -= 64

      // The bits that didn't fit start the next words. Two shifts can drop all 64.
      shift = 4 * width - filled - 1
      for k in 0..8 { words[k] = excess[k] >> 1 >> shift }
    }
  }
}

// The two columns of a chunk, still packed.
pub data Chunk { keys: Column, values: Column }

pub type Column { least: u64, width: Width, rows: [u8] } where rows.size == width * row_size

// Returns none if the bytes aren't a chunk.
pub fn Chunk.of(bytes: [u8]) -> Chunk? {
  keys = try Column.at_start_of(bytes)
  rest = bytes[header_size + keys.rows.size..]
  values = try Column.at_start_of(rest)
  if rest.size == header_size + values.rows.size { Chunk { keys, values } } else { none }
}

fn Column.at_start_of(bytes: [u8]) -> Column? {
  width = try Width.of(try bytes.get(8))
  rows = try bytes.slice(header_size, header_size + width * row_size)
  Column { least: bytes.load_le64(0), width, rows }
}

pub simd fn Column.unpack(self, edit numbers: Numbers) {
  if @width == 0 { return numbers.fill(@least) }
  mask = u64.max_value() >> (64 - 4 * @width)
  for row in 0..16 {
    // If a number is all in one word, that's read twice, and the mask drops what was rotated in.
    start = row * 4 * @width
    low = @rows.chunk(start >> 6, row_size)
    high = @rows.chunk((start + 4 * @width - 1) >> 6, row_size)
    shift = start & 63
    for k in 0..8 {
      bits = (low.load_le64(8 * k) >> shift) | (high.load_le64(8 * k) <<% (-shift & 63))
      numbers[8 * row + k] = (bits & mask) +% @least
    }
  }
}
