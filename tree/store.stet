// Writes each node to an erase block of its own, reads it back, and makes checkpoints durable. It
// keeps the Space that says which blocks it may use. No other module writes to the flash.

part proofs/store

import crc
import ../flash { BadBlock, Fault, Flash, Geometry, erased }
import ./bad_list
import ./errors { Error }
import ./layout { Image }
import ./record { Link, Record }
import ./space { Space }

pub type Store {
  pub readonly geometry: Geometry,
  pub readonly space: Space,
  pub readonly bytes_written: Size = 0,
  pub readonly blocks_erased: Size = 0,
  pub readonly sequence: Size = 0,  // The next record takes a higher number than this.

  // A write has failed, and couldn't be done elsewhere. If that was a record's, it may still have
  // landed. Then it's unknown which checkpoint has to be protected, so nothing more is written.
  pub readonly has_failed: Bool = false,

  // All the bytes that have passed a checksum were the ones that had been written, and the record
  // that was recovered was the last checkpoint's. That's all that the proofs take on trust.
  pub readonly is_intact: ProofOnly<Bool> = proof_only(true),
}
  claim every pub method {
    if @is_trusted() { (old self).is_trusted() }
  }
  claim every pub method {
    if old @has_failed { @has_failed }
  }
  claim every pub method {
    if succeeds { @has_failed == old @has_failed }
  }

  // Only a commit that succeeds lets go of a checkpoint's blocks.
  claim every pub method except [commit] {
    every block: Int {
      if (old @space).protects(block) { @space.protects(block) }
    }
  }

// The condition of every claim about what the tree holds. Once it's false, it stays false.
pub spec fn Store.is_trusted(self) -> Bool { @is_intact and not @has_failed }

// Notes that some bytes from an offset in a block have passed their checksum.
pub inline fn Store.trust(edit self, _bytes: [u8], _offset: Size, _written: ProofOnly<List<u8>>) {
  claim @is_intact == (old @is_intact and appears_at(_written, _bytes, _offset))

  @is_intact = proof_only(@is_intact and appears_at(_written, _bytes, _offset))
}

// Notes that a record has been taken for the last checkpoint's, whose root was written at `link`.
pub fn Store.trust_record(edit self, _last: Record, _link: ProofOnly<Link?>) {
  claim @is_intact == (old @is_intact and _link == _last.root)

  @is_intact = proof_only(@is_intact and _link == _last.root)
}

// Returns a store that takes every block to be free.
pub fn Store.new() -> Store {
  claim result.space.free_count >= 8
  claim result.is_trusted() and every block: Int {
    not result.space.holds_node(block) and not result.space.protects(block)
  }

  geometry = Flash.geometry()
  Store { geometry, space: Space.new(geometry.blocks) }
}

// Sets aside the blocks on the maker's list.
pub fn Store.exclude(edit self, bad_blocks: [Size]) {
  if not @space.exclude(bad_blocks, none) or @space.bad_count > @list_capacity() {
    fail @stop(:worn_out)
  }
}

// Sets aside the blocks that a checkpoint lists, and protects the block that has that list.
pub fn Store.restore_list(edit self, bad_blocks: [Size], list_block: Size) {
  if not @space.exclude(bad_blocks, list_block) { fail @stop(:damaged(list_block)) }
}

// Carries on from a checkpoint, given the blocks of the nodes under its root.
pub fn Store.restore(edit self, last: Record, blocks: [Size]) {
  claim if succeeds { @sequence == last.sequence }

  // It marks every block that it's given, and no other. It fails if one is given twice.
  claim every block: Int {
    if succeeds {
      times = blocks.count(each => each == block) + Int(block == last.root.block)
      @space.protects(block) == (times > 0 or (old @space).protects(block))
        and Int(@space.holds_node(block)) == times + Int((old @space).holds_node(block))
    }
  }

  claim if fails { @has_failed }

  // The root comes last, so that wear goes on from where it had got to.
  all = blocks + [Size(last.root.block)]
  for done, block in all {
    invariant every other: Int {
      times = all[..done].count(each => each == other)
      @space.protects(other) == (times > 0 or (old @space).protects(other))
        and Int(@space.holds_node(other)) == times + Int((old @space).holds_node(other))
    }

    if not @space.restore(block) {
      @has_failed = true  // Some of the checkpoint's blocks would look free.
      fail Error.damaged(block)
    }
  }

  @sequence = last.sequence
}

pub fn Store.number_records_above(edit self, sequence: Size) {
  claim @sequence == max(old @sequence, sequence)

  @sequence = max(@sequence, sequence)
}

// Keeps the blocks of an index that's being replaced from being written until the next commit.
pub fn Store.keep_outgoing(edit self, blocks: [Size]) {
  claim if succeeds {
    every block in blocks { not @space.is_free(block) }
  }

  if not @space.keep_outgoing(blocks) { fail @stop(:worn_out) }
}

// Until the next commit, these blocks are written first.
pub fn Store.prefer(edit self, take blocks: List<Size>) { @space.prefer(blocks) }

// See Space.hold_back.
pub fn Store.hold_back(edit self, replacements: Int, room: Int) {
  @space.hold_back(replacements, room)
}

// The most bad blocks that a checkpoint can list.
pub fn Store.list_capacity(self) -> Int { bad_list.capacity(max_node_size(@geometry)) }

// A node has all of its block that comes before the record's page.
pub fn max_node_size(geometry: Geometry) -> Int { record.offset(geometry) }

// Neither the last checkpoint nor the working tree needs the block, it hasn't been set aside, and
// the store hasn't failed. Nor has the block gone bad in this call.
spec fn Store.may_write(self, block: Int) -> Bool {
  @space.is_free(block)
    and not @has_failed
    and (every Flash.erase(other) failed _ { other != block })
    and every Flash.program(other, _, _) failed _ { other != block }
}

// Whether there's a reason to fail, other than a bad block that had a replacement.
spec fn Store.may_fail(self, before: Store) -> Bool {
  before.has_failed
    or Flash.erase failed Fault(_)
    or Flash.program failed Fault(_)
    or @space.bad_count > before.space.bad_count + before.space.replacements
}

// Every write that has failed so far did so because its block is bad, and that has been set aside.
spec fn has_set_aside_failures(space: Space) -> Bool {
  (every Flash.erase(block) failed e { e is BadBlock(_) and space.is_bad(block) })
    and every Flash.program(block, _, _) failed e { e is BadBlock(_) and space.is_bad(block) }
}

spec fn has_no_failures() -> Bool { Flash.erase never failed and Flash.program never failed }

spec fn is_record(page: [u8], expected: Record) -> Bool {
  opaque

  record.decode(page) == expected
}

spec fn lists_bad_blocks(bytes: [u8], space: Space) -> Bool {
  every block: Size { is_listed(bytes, block) == space.is_bad(block) }
}

spec fn is_listed(bytes: [u8], block: Size) -> Bool {
  opaque

  bad_list.decode(bytes) is some(listed) and listed.has(block)
}

spec fn is_page_of(node: [u8], start: Int, page: [u8]) -> Bool {
  start >= 0 and every at, byte in page {
    byte == if start + at < node.size { node[start + at] } else { erased }
  }
}

// Writes a node to a free block, and to another if that one goes bad.
pub fn Store.write(edit self, node: Image) -> Link {
  require node.bytes.size <= max_node_size(@geometry)
  proved require if @is_trusted() { @space.free_count > 0 }
  claim if succeeds {
    @space.free_count == old @space.free_count - 1
      and @space.pending_free_count == old @space.pending_free_count
  }

  claim every block: Int {
    @space.protects(block) == (old @space).protects(block)
      and if succeeds {
        Int(@space.holds_node(block))
          == Int((old @space).holds_node(block)) + Int(block == result.block)
      }
  }

  claim before Flash.erase(block) { (old self).may_write(block) }
  claim before Flash.program(block, _, _) { (old self).may_write(block) }
  claim if fails { @has_failed }
  claim if fails { @may_fail(old self) }
  claim if succeeds {
    @space.holds_node(result.block)
      and (old @space).is_free(result.block)
      and result.size == node.outline_size
  }

  // It succeeds only once a block has taken all of the node's bytes.
  claim if succeeds {
    last Store.fill(_, block, bytes) returned _ and block == result.block and bytes == node.bytes
  }

  claim if succeeds { @carries_on_from(old self) }
  claim if succeeds { has_set_aside_failures(@space) }
  claim if succeeds {
    @bytes_written == old @bytes_written + Flash.program.calls.sum(call => call.args.bytes.size)
  }

  if @has_failed { fail Error.must_reopen }
  loop {
    invariant @carries_on_from(old self) and @space.free_count == old @space.free_count
    invariant has_set_aside_failures(@space)
    invariant every other: Int { @space.holds_node(other) == (old @space).holds_node(other) }
    invariant @bytes_written
      == old @bytes_written + Flash.program.calls.sum(call => call.args.bytes.size)

    block = @space.allocate()
    if not @try_fill(block, node.bytes) { continue }
    outline = node.bytes[..node.outline_size]
    return Link { block: u32(block), size: u32(outline.size), checksum: crc.crc32c(0, outline) }
  }
}

// Returns false if the block goes bad, and is set aside.
fn Store.try_fill(edit self, block: Size, bytes: [u8]) -> Bool {
  proved require @is_writing(block)
  claim before Flash.erase(target) { target == block and has_no_failures() }
  claim before Flash.program(target, _, _) { target == block and has_no_failures() }
  claim if succeeds { @has_tried(block, result, old self) } else { @has_stopped(old self) }
  claim if fails { @may_fail(old self) }

  claim if succeeds {
    if result { has_no_failures() } else { has_only_gone_bad(block) }
  }

  claim if succeeds and result {
    last Store.fill(_, target, written) returned _ and target == block and written == bytes
  }

  claim if succeeds {
    @bytes_written == old @bytes_written + Flash.program.calls.sum(call => call.args.bytes.size)
  }

  @fill(block, bytes) catch BadBlock(_) {
    @set_aside(block)
    return false
  }

  true
}

// Erases a block, and programs some bytes at its start.
fn Store.fill(edit self, block: Size, bytes: [u8]) {
  require bytes.size <= max_node_size(@geometry)

  // It succeeds only if the chip did all that it was asked to, starting with the erase.
  claim before Flash.program(target, _, _) { target == block and Flash.erase(block) returned _ }
  claim if succeeds { has_no_failures() }

  // The bytes are programmed a page at a time.
  claim before Flash.program(_, page, part) {
    page == Flash.program.calls.size
      and is_page_of(bytes, page * old @geometry.page_size, part)
      and part.size == old @geometry.page_size
  }

  claim if succeeds { Flash.program.calls.size * @geometry.page_size >= bytes.size }

  // It stops at the first write that fails, and only a bad block leaves the store usable.
  claim before Flash.erase(target) {
    target == block and Flash.erase never called and Flash.program never called
  }

  claim before Flash.program(_, _, _) { has_no_failures() }
  claim @has_failed == (old @has_failed or fails Error(_))
  claim if fails Error(_) { Flash.erase failed Fault(_) or Flash.program failed Fault(_) }
  claim if fails BadBlock(_) { has_only_gone_bad(block) }
  claim if not fails Error(_) {
    @bytes_written == old @bytes_written + Flash.program.calls.sum(call => call.args.bytes.size)
  }

  @erase(block)
  page_size = @geometry.page_size
  whole_pages = bytes.size / page_size
  for page in 0..whole_pages { @program(block, page, bytes.chunk(page, page_size)) }
  if whole_pages * page_size < bytes.size {
    var padded = copy bytes[whole_pages * page_size..]
    padded.grow_to(page_size, erased)
    @program(block, whole_pages, padded)
  }
}

// Writes a root whose children are all on the flash, and then the record that makes it the last
// checkpoint.
pub fn Store.commit(edit self, root_node: Image, changes: Size) -> Link {
  require root_node.bytes.size <= max_node_size(@geometry)
  proved require if @is_trusted() { @space.free_count > 0 }
  claim if succeeds {
    @space.free_count == old @space.free_count - 1 + old @space.pending_free_count
      and @space.pending_free_count == 0
  }

  claim every block: Int {
    if succeeds {
      Int(@space.holds_node(block))
        == Int((old @space).holds_node(block)) + Int(block == result.block)
    }
  }

  claim if succeeds {
    result.size == root_node.outline_size and @sequence > old @sequence
  }

  claim before Flash.erase(block) { (old self).may_write(block) }
  claim before Flash.program(block, _, _) { (old self).may_write(block) }
  claim if fails { @has_failed }
  claim if fails { @may_fail(old self) }
  claim if succeeds { has_set_aside_failures(@space) }
  claim @is_trusted() == (succeeds and (old self).is_trusted())

  // The new checkpoint's blocks take the place of the old one's, but only once it has a record.
  claim if succeeds {
    last Flash.program(block, page, bytes) returned _
      and is_record(bytes, Record { sequence: @sequence, changes, root: result })
      and (block == result.block) == (@space.bad_count == 0)
      and page == @geometry.pages_per_block - 1
  }

  // That record's block lists every bad one, including any that this call has found.
  claim if succeeds and @space.bad_count > 0 {
    last Store.fill(_, block, bytes) returned _
      and lists_bad_blocks(bytes, @space)
      and @space.has_saved_list(block)
      and last Flash.program(block: block) returned _
  }

  claim every block: Int {
    @space.protects(block)
      == if succeeds {
        block == result.block or (old @space).holds_node(block)
      } else {
        (old @space).protects(block)
      }
  }

  var root = @write(root_node)
  if @space.bad_count == 0 and not @try_record(root.block, root, changes) {
    root = @write(root_node)
  }

  if @space.bad_count > 0 { @write_list_and_record(root, changes) }
  @space.commit()
  root
}

// These share a block. So if that goes bad, one replacement does for both, and a record that landed
// in it all the same keeps its list.
fn Store.write_list_and_record(edit self, root: Link, changes: Size) {
  proved require not @has_failed
  claim before Flash.erase(block) { (old self).may_write(block) }
  claim before Flash.program(block, _, _) { (old self).may_write(block) }
  claim if fails { @has_stopped(old self) }
  claim if fails { @may_fail(old self) }
  claim if succeeds { has_set_aside_failures(@space) }
  claim if succeeds {
    @carries_on_from(old self)
      and @space.free_count == old @space.free_count
      and @sequence > old @sequence
      and every block: Int { @space.holds_node(block) == (old @space).holds_node(block) }
  }

  claim if succeeds {
    last Flash.program(block, page, bytes) returned _
      and is_record(bytes, Record { sequence: @sequence, changes, root })
      and (old @space).is_free(block)
      and page == @geometry.pages_per_block - 1
  }

  claim if succeeds {
    last Store.fill(_, block, bytes) returned _
      and lists_bad_blocks(bytes, @space)
      and @space.blocks.get(block) == :new_list
      and last Flash.program(block: block) returned _
  }

  loop {
    invariant @carries_on_from(old self)
    invariant has_set_aside_failures(@space)

    block = @space.allocate_for_list()
    prove @carries_on_from(old self) and (old @space).is_free(block)
    list = bad_list.encode(@space.bad_blocks())
    prove lists_bad_blocks(list, @space)
    if @try_fill(block, list) and @try_record(block, root, changes) { return }
  }
}

// Returns false if the block goes bad, and is set aside. The record may land all the same, so each
// attempt takes a higher number.
fn Store.try_record(edit self, block: Size, root: Link, changes: Size) -> Bool {
  proved require @is_writing(block)
  claim before Flash.program(target, _, _) { target == block and has_no_failures() }
  claim if succeeds { @has_tried(block, result, old self) } else { @has_stopped(old self) }
  claim if fails { @may_fail(old self) }

  claim if succeeds {
    if result { has_no_failures() } else { has_only_gone_bad(block) }
  }

  claim @sequence == old @sequence + 1
  claim if succeeds and result {
    last Flash.program(target, page, bytes) returned _
      and is_record(bytes, Record { sequence: @sequence, changes, root })
      and target == block
      and page == @geometry.pages_per_block - 1
  }

  @sequence += 1
  encoded = record.encode(Record { sequence: @sequence, changes, root }, @geometry.page_size)
  @program(block, @geometry.pages_per_block - 1, encoded) catch BadBlock(_) {
    @set_aside(block)
    return false
  }

  true
}

// These two count an attempt on a bad block, as the chip does.
fn Store.erase(edit self, block: Size) {
  Flash.erase(block) catch e {
    if e is Fault(_) { fail @stop(:flash_fault) }
    @blocks_erased += 1
    fail BadBlock {}
  }

  @blocks_erased += 1
}

fn Store.program(edit self, block: Size, page: Size, bytes: [u8]) {
  Flash.program(block, page, bytes) catch e {
    if e is Fault(_) { fail @stop(:flash_fault) }
    @bytes_written += bytes.size
    fail BadBlock {}
  }

  @bytes_written += bytes.size
}

fn Store.set_aside(edit self, block: Size) {
  if not @space.set_aside(block) { fail @stop(:worn_out) }
}

fn Store.stop(edit self, error: Error) -> Error {
  @has_failed = true
  error
}

// Notes that the working tree no longer has the node in a block.
pub fn Store.release(edit self, block: Size) { @space.release(block) }

pub fn Store.release_all(edit self, blocks: [Size]) {
  claim @space.free_count >= old @space.free_count
    and @space.pending_free_count >= old @space.pending_free_count
  claim every block: Int {
    @space.protects(block) == (old @space).protects(block)
      and Int(@space.holds_node(block))
        == Int((old @space).holds_node(block)) - blocks.count(each => each == block)
  }

  for block in blocks {
    invariant @space.free_count >= old @space.free_count
      and @space.pending_free_count >= old @space.pending_free_count

    @space.release(block)
  }
}

// Notes that the working tree has no nodes in any other blocks.
pub fn Store.release_all_but(edit self, kept: Set<Size>) {
  claim @space.free_count >= old @space.free_count
    and @space.pending_free_count >= old @space.pending_free_count
  claim every block: Int {
    @space.protects(block) == (old @space).protects(block)
      and @space.holds_node(block) == ((old @space).holds_node(block) and kept.has(block))
  }

  for block in 0..@space.blocks.size {
    if @space.blocks[block] is :fresh | :common and not kept.has(block) { @space.release(block) }
  }
}

// Whether each read of a block so far has given these bytes.
pub spec fn reads_give(block: Int, written: [u8]) -> Bool {
  every Flash.read(from, offset, bytes) returned _ {
    from != block or appears_at(written, bytes, offset)
  }
}

// Reads the part of a node that its link covers.
pub fn Store.read(self, link: Link) -> List<u8> {
  claim if succeeds {
    last Flash.read(block, offset, bytes) returned _
      and block == link.block
      and offset == 0
      and bytes == result
  }

  claim if succeeds { result.size == link.size }

  if link.block >= @geometry.blocks or link.size > max_node_size(@geometry) {
    fail Error.damaged(link.block)
  }

  var bytes = List.filled(link.size, u8(0))
  Flash.read(link.block, 0, edit bytes) catch _ { fail Error.flash_fault }
  if crc.crc32c(0, bytes) != link.checksum { fail Error.damaged(link.block) }
  bytes
}

// Reads more of a node whose link has been read. The caller has the checksums for this.
pub fn Store.read_unchecked(self, block: Size, offset: Size, edit out: [u8]) {
  if offset + out.size > max_node_size(@geometry) { fail Error.damaged(block) }
  Flash.read(block, offset, edit out) catch _ { fail Error.flash_fault }
}
