// Finds the last checkpoint's record on the flash, with its list of bad blocks. It only reads.

import ../flash { Flash, Geometry, erased }
import ./bad_list
import ./errors { Error }
import ./record { Link, Record }
import ./store { Store, max_node_size }

// `block` is the one that has the record.
pub data Checkpoint { record: Record, block: Size, bad_blocks: List<Size> = [] }

// `unread` has the blocks that were passed over, because their record's page couldn't be read.
pub data Findings { last: Checkpoint?, unread: List<Size> }

// A block that can't be read might have a newer checkpoint, unless it's one that is never written.
// Those are the ones on the saved list, or in `known_bad`. A damaged list is only passed over in
// one of the latter, where an erase that failed may have spoiled it.
pub fn find_last(geometry: Geometry, known_bad: [Size] = []) -> Findings {
  claim if succeeds {
    last highest_record returned found and found?.record == result.last?.record
  }

  claim if succeeds {
    every Flash.read(block, _, _) failed _ {
      known_bad.has(block) or (result.last is some(found) and found.bad_blocks.has(block))
    }
  }

  var unread = List<Size>()
  highest = highest_record(geometry, edit unread)
  listed = if highest is some(found) { read_list(geometry, found, known_bad) } else { none }

  var excused = Set.of(known_bad)
  if listed is some(blocks) { excused.extend(blocks) }
  if unread.any(block => not excused.has(block)) { fail Error.flash_fault }

  checkpoint = highest else return Findings { last: none, unread }
  if listed is none and not known_bad.has(checkpoint.block) { fail Error.damaged(checkpoint.block) }
  Findings { last: Checkpoint { ..checkpoint, bad_blocks: listed else [] }, unread }
}

// Whether the record and the list of a store's last checkpoint still read back, given its root.
pub fn has_intact_record(store: Store, root: Link) -> Bool {
  block = store.space.blocks.find(:saved_list) else Size(root.block)
  var page = List.filled(store.geometry.page_size, u8(0))
  read_record_page(store.geometry, block, edit page)
  found = record.decode_intact(page) else return false
  read_list(store.geometry, Checkpoint { record: found, block }) is not none
}

// Reads the page where a block's record would be.
pub fn read_record_page(geometry: Geometry, block: Size, edit page: [u8]) {
  Flash.read(block, record.offset(geometry), edit page) catch _ { fail Error.flash_fault }
}

// Returns none if the list is damaged. In a block that's known to be bad, a page that can't be read
// counts as a damaged one.
fn read_list(geometry: Geometry, last: Checkpoint, known_bad: [Size] = []) -> List<Size>? {
  claim if succeeds {
    every Flash.read(block, _, _) failed _ { known_bad.has(block) }
  }

  if last.block == last.record.root.block { return [] }

  // A list has a node's place in its block.
  var bytes = List.filled(max_node_size(geometry), u8(0))
  Flash.read(last.block, 0, edit bytes) catch _ {
    if not known_bad.has(last.block) { fail Error.flash_fault }

    // The list may well be whole in the other pages.
    for start in 0..bytes.size by geometry.page_size {
      edit page = bytes[start..][..geometry.page_size]
      Flash.read(last.block, start, edit page) catch _ { page.fill(erased) }
    }
  }

  bad_list.decode(bytes)
}

// Looks in every block for the record with the highest number. It adds those that it can't read to
// `unread`.
fn highest_record(geometry: Geometry, edit unread: List<Size>) -> Checkpoint? {
  claim every Flash.read(block, _, _) failed _ { unread.has(block) }
  claim if succeeds { Flash.read.calls.size == geometry.blocks }
  claim before Flash.read(block, offset, _) {
    block == Flash.read.calls.size and offset == record.offset(geometry)
  }

  claim if succeeds {
    every Flash.read(_, _, page) returned _ {
      (record.decode(page)?.sequence else 0) <= (result?.record.sequence else 0)
    }
  }

  claim if succeeds and result is some(found) {
    any Flash.read(_, _, page) returned _ { record.decode(page) == found.record }
  }

  var page = List.filled(geometry.page_size, u8(0)), last: Checkpoint? = none
  for block in 0..geometry.blocks {
    read_record_page(geometry, block, edit page) catch _ {
      unread.push(block)
      continue
    }

    found = record.decode(page) else continue
    highest = last?.record.sequence else 0

    // Earlier versions passed over a record that needs mending, and used its number again.
    wins_tie =
      last is not none and found.sequence == highest and record.decode_intact(page) is not none
    if found.sequence > highest or wins_tie { last = Checkpoint { record: found, block } }
  }

  last
}
