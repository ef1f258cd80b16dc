// Memory for a simulated chip's pages, so that it holds only those that have been programmed.

import ../flash { PageSize }

pub type Slot = u32

const pages_per_slab = 64
const cache_line = 64

pub type Pool {
  page_size: PageSize,
  slabs: List<List<u8>> = [],
  used: Size = 0,
  free: List<Slot> = [],
}

pub fn Pool.new(page_size: PageSize) -> Pool { Pool { page_size } }

pub fn Pool.page(self, slot: Slot) -> edit [u8] {
  @slabs[slot / pages_per_slab].chunk(slot % pages_per_slab, @page_size)
}

// Keeps a copy of a page.
pub fn Pool.store(edit self, bytes: [u8]) -> Slot {
  require bytes.size == @page_size

  if @free.pop() is some(slot) {
    // The memory of the next page is cold, so it's fetched while this one is copied.
    if @free.last() is some(next) {
      for at in 0..@page_size by cache_line { @page(next).prefetch(at) }
    }

    @page(slot).copy_from(bytes)
    return slot
  }

  if @used % pages_per_slab == 0 {
    @slabs.push([])
    @slabs[@used / pages_per_slab].reserve_exact(pages_per_slab * @page_size)
  }

  edit slab = @slabs[@used / pages_per_slab]
  for at in 0..@page_size by cache_line { slab.prefetch(slab.size + @page_size + at) }
  slab.extend(bytes)
  @used += 1
  Slot(@used - 1)
}

pub fn Pool.release(edit self, slot: Slot) { @free.push(slot) }
