// A chip whose chosen reads fail, and whose blocks go bad at chosen writes, wherever the index
// sends those. A test sets its fields to turn each fault on and off.

import random
import ../../flash { BadBlock, Fault, Flash, Geometry }
import ../../simulated_flash { Chip, Tear }

// It also checks that nothing is written to a block once that's known to be bad.
pub data FaultyChip {
  shape: Geometry,
  chip: Chip,
  writes: Size = 0,
  bad_writes: List<Size> = [],  // The numbers of the writes whose blocks go bad.
  bad_erases: Size = 0,         // The blocks of this many more erases go bad,
  bad_records: Size = 0,        // and those of this many more records.
  tear: Tear = :scrambled,
  known_bad: List<Size> = [],

  // A read fails if any of these says so.
  unreadable: List<Size> = [],          // It's of one of these blocks.
  worn_pages: List<(Size, Size)> = [],  // It touches one of these blocks' pages.
  hides_chunks: Bool = false,           // It starts past a node's outline.
  reads_left: Size? = none,             // This many have been let through.
  read_failure_chance: F64 = 0.0,
  rng: random.Rng = random.new(0),
}

pub fn faulty_chip(shape: Geometry) -> FaultyChip { FaultyChip { shape, chip: Chip.new(shape) } }

pub FaultyChip is Flash {
  fn geometry(self) -> Geometry { @shape }

  fn read(edit self, block: Size, offset: Size, edit out: [u8]) {
    if @fails_read(block, offset, out.size) { fail Fault {} }
    with Flash = edit @chip { Flash.read(block, offset, edit out) }
  }

  fn program(edit self, block: Size, page: Size, bytes: [u8]) {
    @begin_write(block, page == @shape.pages_per_block - 1 and count_down(edit @bad_records))
    with Flash = edit @chip { Flash.program(block, page, bytes) } catch BadBlock(e) {
      @known_bad.push(block)
      fail e
    }
  }

  fn erase(edit self, block: Size) {
    @begin_write(block, count_down(edit @bad_erases))
    with Flash = edit @chip { Flash.erase(block) } catch BadBlock(e) {
      @known_bad.push(block)
      fail e
    }
  }
}

fn FaultyChip.fails_read(edit self, block: Size, offset: Size, size: Size) -> Bool {
  (first, last) = (offset / @shape.page_size, (offset + size - 1) / @shape.page_size)
  @unreadable.has(block)
    or @worn_pages.any(((worn, page)) => worn == block and first <= page <= last)
    or (@hides_chunks and offset > 0)
    or (edit @reads_left is some(left) and not count_down(edit left))
    or (@read_failure_chance > 0.0 and @rng.chance(@read_failure_chance))
}

fn FaultyChip.begin_write(edit self, block: Size, goes_bad: Bool) {
  expect not @known_bad.has(block)
  if goes_bad or @bad_writes.has(@writes) { @chip.make_bad(block, after_writes: 0, @tear) }
  @writes += 1
}

fn count_down(edit left: Size) -> Bool {
  if left == 0 { return false }
  left -= 1
  true
}
