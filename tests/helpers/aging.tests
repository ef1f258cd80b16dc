// A chip whose blocks go bad at chosen writes, wherever the index sends those.

import ../../flash { BadBlock, Fault, Flash, Geometry }
import ../../simulated_flash { Chip, Tear }

// It also checks that nothing is written to a block once that's known to be bad.
pub data Aging {
  shape: Geometry,
  chip: Chip,
  writes: Size = 0,
  bad_writes: List<Size> = [],  // The numbers of the writes whose blocks go bad.
  bad_erases: Size = 0,         // The blocks of this many more erases go bad,
  bad_records: Size = 0,        // and those of this many more records.
  tear: Tear = :scrambled,
  known_bad: List<Size> = [],
  unreadable: List<Size> = [],          // These fail their reads only while they're listed here.
  worn_pages: List<(Size, Size)> = [],  // So does any read that touches one of these blocks' pages.
}

pub fn aging(shape: Geometry) -> Aging { Aging { shape, chip: Chip.new(shape) } }

pub Aging is Flash {
  fn geometry(self) -> Geometry { @shape }

  fn read(edit self, block: Size, offset: Size, edit out: [u8]) {
    (first, last) = (offset / @shape.page_size, (offset + out.size - 1) / @shape.page_size)
    is_worn = @worn_pages.any(((worn, page)) => worn == block and first <= page <= last)
    if is_worn or @unreadable.has(block) { fail Fault {} }
    with Flash = edit @chip { Flash.read(block, offset, edit out) }
  }

  fn program(edit self, block: Size, page: Size, bytes: [u8]) {
    @begin_write(block, page == @shape.pages_per_block - 1 and count_down(edit @bad_records))
    with Flash = edit @chip { Flash.program(block, page, bytes) } catch BadBlock(e) {
      @known_bad.push(block)
      fail e
    }
  }

  fn erase(edit self, block: Size) {
    @begin_write(block, count_down(edit @bad_erases))
    with Flash = edit @chip { Flash.erase(block) } catch BadBlock(e) {
      @known_bad.push(block)
      fail e
    }
  }
}

fn Aging.begin_write(edit self, block: Size, goes_bad: Bool) {
  expect not @known_bad.has(block)
  if goes_bad or @bad_writes.has(@writes) { @chip.make_bad(block, after_writes: 0, @tear) }
  @writes += 1
}

fn count_down(edit left: Size) -> Bool {
  if left == 0 { return false }
  left -= 1
  true
}
