// A NAND chip in memory, which counts its wear and can lose power in the middle of a write.
// It panics if it's used in a way that a real chip forbids.

pub module

import random
import ./flash { Fault, Flash, Geometry, erased }

// How far a write gets when the power fails during it.
pub type Tear =
  | not_begun
  | scrambled  // Its bits have changed at random.
  | half_done  // The first half of the page or block is done, and the rest is as it was.
  | finished   // It's all done, but the caller is told that it failed.

type PowerCut { writes_left: Size, tear: Tear }

type Block {
  bytes: List<u8> = [],  // Anything past the end of these is erased.
  next_page: Size = 0,   // The pages before this can't be programmed until the next erase.
  erases: Size = 0,
}

pub type Chip {
  layout: Geometry,
  pub readonly has_power: Bool = true,
  pub readonly bytes_programmed: Size = 0,
  blocks: List<Block>,
  cut: PowerCut? = none,
}

pub fn Chip.new(geometry: Geometry) -> Chip {
  Chip { layout: geometry, blocks: List.filled(geometry.blocks, Block {}) }
}

// Lets this many more programs and erases succeed, and tears the next one. From then on, every
// operation fails until the power is restored.
pub fn Chip.cut_power(edit self, after_writes: Size, tear: Tear = :scrambled) {
  @cut = PowerCut { writes_left: after_writes, tear }
}

// This also cancels a cut that hasn't happened yet.
pub fn Chip.restore_power(edit self) {
  @has_power = true
  @cut = none
}

// Returns the number of times that each block has been erased.
pub fn Chip.erase_counts(self) -> List<Size> { @blocks.map(block => block.erases) }

// Damages one bit, as age or radiation might.
pub fn Chip.flip_bit(edit self, block: Size, bit: Size) {
  require block < @blocks.size, bit / 8 < @layout.block_size()

  edit bytes = @blocks[block].bytes
  bytes.grow_to(bit / 8 + 1, erased)
  bytes[bit / 8] ^= u8(1 << (bit % 8))
}

pub Chip is Flash {
  fn geometry(self) -> Geometry { @layout }

  fn read(self, block: Size, offset: Size, edit out: [u8]) {
    if offset + out.size > @layout.block_size() { panic("a read runs past its block") }
    if not @has_power { fail Fault {} }

    bytes = @blocks[block].bytes
    stored = bytes[min(offset, bytes.size)..].first_items(out.size)
    out[..stored.size].copy_from(stored)
    out[stored.size..].fill(erased)
  }

  fn program(edit self, block: Size, page: Size, bytes: [u8]) {
    if bytes.size != @layout.page_size { panic("only a whole page can be programmed") }
    if page >= @layout.pages_per_block { panic("a page is past the end of its block") }
    tear = @begin_write()

    edit target = @blocks[block]
    if page < target.next_page {
      panic("a page is programmed out of order, or without an erase")
    }

    target.next_page = page + 1
    @bytes_programmed += bytes.size

    start = page * bytes.size
    target.bytes.truncate(start)
    target.bytes.grow_to(start, erased)
    target.bytes.extend(bytes)
    match tear {
      :not_begun => target.bytes.truncate(start)
      :scrambled => raise_random_bits(edit target.bytes[start..])
      :half_done => target.bytes.truncate(start + bytes.size / 2)
      :finished => {}
    }

    if not @has_power { fail Fault {} }
  }

  fn erase(edit self, block: Size) {
    tear = @begin_write()

    edit target = @blocks[block]
    target.erases += 1
    match tear {
      :not_begun => {}
      :scrambled => raise_random_bits(edit target.bytes)
      :half_done => target.bytes.first_items(@layout.block_size() / 2).fill(erased)
      :finished => target.bytes.clear()
    }

    // A block whose erase failed has to be erased again, even if it looks blank.
    target.next_page = if @has_power { 0 } else { @layout.pages_per_block }
    if not @has_power { fail Fault {} }
  }
}

// Returns how far this write will get, and turns off the power if its time has come.
fn Chip.begin_write(edit self) -> Tear {
  if not @has_power { fail Fault {} }
  edit cut = @cut else return :finished
  if cut.writes_left == 0 {
    @has_power = false
    return cut.tear
  }

  cut.writes_left -= 1
  :finished
}

// Programming lowers bits and erasing raises them, so either one leaves extra ones if it's torn.
fn raise_random_bits(edit bytes: [u8]) {
  var rng = random.new(bytes.size)
  for edit byte in bytes { byte |= u8.wrap(rng.next()) }
}
