// A NAND chip in memory, which counts its wear, and can have bad blocks or lose power in the middle
// of a write. It panics if it's used in a way that a real chip forbids.

pub module

import random
import ./flash { BadBlock, Fault, Flash, Geometry, erased }
import ./chip/pool { Pool, Slot }

// How far a write gets when the power fails during it, or its block goes bad.
pub type Tear =
  | not_begun
  | scrambled  // Its bits have changed at random.
  | half_done  // The first half of the page or block is done, and the rest is as it was.
  | finished   // It's all done, but the caller is told that it failed.

// A failure that's still to come.
type Countdown { writes_left: Size, tear: Tear }

type Block {
  pages: List<Slot?> = [],  // A page with no slot is erased, as are any past the end of these.
  next_page: Size = 0,      // The pages before this can't be programmed until the next erase.
  erases: Size = 0,
  decay: Countdown? = none,
  is_bad: Bool = false,
  is_readable: Bool = true,
}

pub type Chip {
  layout: Geometry,
  pub readonly has_power: Bool = true,
  pub readonly bytes_programmed: Size = 0,
  blocks: List<Block>,
  pool: Pool,
  cut: Countdown? = none,
}

pub fn Chip.new(geometry: Geometry) -> Chip {
  Chip {
    layout: geometry,
    blocks: List.filled(geometry.blocks, Block {}),
    pool: Pool.new(geometry.page_size),
  }
}

// Lets this many more programs and erases through, and tears the next one. From then on, every
// operation fails until the power is restored.
pub fn Chip.cut_power(edit self, after_writes: Size, tear: Tear = :scrambled) {
  @cut = Countdown { writes_left: after_writes, tear }
}

// This also cancels a cut that hasn't happened yet.
pub fn Chip.restore_power(edit self) {
  @has_power = true
  @cut = none
}

// Lets this many more programs and erases of a block through, and tears the next one. That fails
// because the block is bad, and so does every later one, which changes nothing.
pub fn Chip.make_bad(edit self, block: Size, after_writes: Size = 0, tear: Tear = :scrambled) {
  require block < @blocks.size

  @blocks[block].decay = Countdown { writes_left: after_writes, tear }
}

// From now on, every read of a block fails.
pub fn Chip.make_unreadable(edit self, block: Size) {
  require block < @blocks.size

  @blocks[block].is_readable = false
}

// Returns the number of times that each block has been erased, including the attempts that failed.
pub fn Chip.erase_counts(self) -> List<Size> { @blocks.map(block => block.erases) }

// Damages one bit, as age or radiation might.
pub fn Chip.flip_bit(edit self, block: Size, bit: Size) {
  require block < @blocks.size, bit / 8 < @layout.block_size()

  (page, byte) = (bit / 8 / @layout.page_size, bit / 8 % @layout.page_size)
  edit pages = @blocks[block].pages
  pages.grow_to(page + 1, none)
  slot = pages[page] else @pool.store(List.filled(@layout.page_size, erased))
  pages[page] = slot
  @pool.page(slot)[byte] ^= u8(1 << (bit % 8))
}

pub Chip is Flash {
  fn geometry(self) -> Geometry { @layout }

  fn read(self, block: Size, offset: Size, edit out: [u8]) {
    if offset + out.size > @layout.block_size() { panic("a read runs past its block") }
    if not @has_power or not @blocks[block].is_readable { fail Fault {} }

    (pages, page_size) = (@blocks[block].pages[..], @layout.page_size)
    var page = offset / page_size, start = offset % page_size, done: Size = 0
    while done < out.size {
      edit part = out[done..].first_items(page_size - start)
      if pages.get(page) is some(some(slot)) {
        part.copy_from(@pool.page(slot)[start..][..part.size])
      } else {
        part.fill(erased)
      }

      done += part.size
      (page, start) = (page + 1, 0)
    }
  }

  fn program(edit self, block: Size, page: Size, bytes: [u8]) {
    if bytes.size != @layout.page_size { panic("only a whole page can be programmed") }
    if page >= @layout.pages_per_block { panic("a page is past the end of its block") }
    was_bad = @blocks[block].is_bad
    tear = @begin_write(block)
    @bytes_programmed += bytes.size
    if was_bad { return @end_write(block) }

    edit target = @blocks[block]
    if page < target.next_page {
      panic("a page is programmed out of order, or without an erase")
    }

    target.next_page = page + 1
    release_pages(edit target.pages, page, edit @pool)
    target.pages.grow_to(page, none)
    slot = @pool.store(bytes)
    target.pages.push(slot)
    match tear {
      :not_begun => @pool.page(slot).fill(erased)
      :scrambled => raise_random_bits(edit @pool.page(slot))
      :half_done => @pool.page(slot)[bytes.size / 2..].fill(erased)
      :finished => {}
    }

    @end_write(block)
  }

  fn erase(edit self, block: Size) {
    tear = @begin_write(block)

    edit target = @blocks[block]
    target.erases += 1
    for page, held in target.pages {
      slot = held else continue
      in_first_half = max(@layout.block_size() / 2 - page * @layout.page_size, 0)
      match tear {
        :not_begun | :finished => break
        :scrambled => raise_random_bits(edit @pool.page(slot))
        :half_done => @pool.page(slot).first_items(in_first_half).fill(erased)
      }
    }

    if tear is :finished { release_pages(edit target.pages, 0, edit @pool) }

    // A block whose erase failed has to be erased again, even if it looks blank.
    target.next_page = if @has_power { 0 } else { @layout.pages_per_block }
    @end_write(block)
  }
}

// Erases the pages from `first` on. The pool will hand out their slots in the same order again.
fn release_pages(edit pages: List<Slot?>, first: Size, edit pool: Pool) {
  while pages.size > first {
    if pages.pop() is some(some(slot)) { pool.release(slot) }
  }
}

// Returns how far this write will get. The power goes off, or the block goes bad, if its time has
// come.
fn Chip.begin_write(edit self, block: Size) -> Tear {
  if not @has_power { fail Fault {} }
  cut = count_write(edit @cut)
  if cut is not none { @has_power = false }

  edit target = @blocks[block]
  if target.is_bad { return :not_begun }
  decay = count_write(edit target.decay)
  if decay is not none { target.is_bad = true }
  cut else decay else :finished
}

// A chip without power can't say that a block is bad.
fn Chip.end_write(self, block: Size) {
  if not @has_power { fail Fault {} }
  if @blocks[block].is_bad { fail BadBlock {} }
}

// Returns the tear if this is the write that fails.
fn count_write(edit countdown: Countdown?) -> Tear? {
  edit failure = countdown else return none
  if failure.writes_left == 0 { return failure.tear }
  failure.writes_left -= 1
  none
}

// Programming lowers bits and erasing raises them, so either one leaves extra ones if it's torn.
fn raise_random_bits(edit bytes: [u8]) {
  var rng = random.new(bytes.size)
  for edit byte in bytes { byte |= u8.wrap(rng.next()) }
}
