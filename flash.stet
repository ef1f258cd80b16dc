// What the index needs from a flash chip. simulated_flash has a chip that provides it.

pub module

// The lower limits are the least that holds a node and a checkpoint's record. The upper ones keep
// a node's size and a block's number within the 32 bits that the format gives them.
pub type PageSize = Int where 128 <= it <= 1 << 16
pub type PagesPerBlock = Int where 4 <= it <= 1 << 15
pub type BlockCount = Int where 8 <= it <= 1 << 32

// The defaults are those of a common NAND chip, whose blocks are 128 KiB.
pub data Geometry {
  blocks: BlockCount,
  page_size: PageSize = 2048,
  pages_per_block: PagesPerBlock = 64,
}

pub fn Geometry.block_size(self) -> Int { @page_size * @pages_per_block }

// What each byte reads as after an erase.
pub const erased: u8 = 0xff

// The chip didn't finish an operation. A write that fails may have changed its page or its block
// in any way, but it hasn't changed anything else.
pub data Fault {}

Fault is Shown {
  fn text(self) -> Text { "the flash didn't finish an operation" }
}

// An erase or a program failed because its block is bad, so another block may still work. That
// write may be torn, as with a Fault.
pub data BadBlock {}

BadBlock is Shown {
  fn text(self) -> Text { "a block of the flash is bad" }
}

// Raw NAND flash. A write is durable once it returns.
pub port Flash {
  geometry() readonly -> Geometry

  // Fills `out` with the bytes that start at `offset` in a block.
  read(block: Size, offset: Size, edit out: [u8]) fails Fault

  // Writes one whole page. After a block is erased, its pages can each be programmed once, in
  // rising order, and any may be skipped.
  program(block: Size, page: Size, bytes: [u8]) fails Fault | BadBlock

  erase(block: Size) fails Fault | BadBlock
}
