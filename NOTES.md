# Notes
README.md explains the terms that are used here.

## Open questions about the spec
None.

## Rules that must always hold
These suppose that I use only the `Index` that was last created or opened on a chip.

1. Every lookup and scan gives what a plain sorted map would, after the same changes. So a range
   deletion hides all that I inserted there before it, and nothing that I insert after it.
2. Whenever the power fails, and whichever blocks go bad, I get back exactly the last completed
   checkpoint. One has completed once its record is whole on the flash, even if the call doesn't
   return, or the block went bad at that write. There's one exception. On a full flash, giving up
   many damaged outlines can take more blocks than are spare, and only a new record frees any. So a
   checkpoint that fails as `damaged` there may still write one that can't be opened, and a crash
   before the next good checkpoint then loses the index.
3. The last checkpoint's space isn't erased or written until another checkpoint is durable, even by
   `replace`, as far as that space can be found. Nothing says where the nodes under a damaged
   outline are, so `replace` takes blocks that are blank or have an older record, and only if those
   run out, others that may hold such a node.
4. If a checkpoint succeeds, or `durable_changes` rises, no bit that had flipped before that call
   stops `open` from giving that checkpoint.
5. A full or damaged flash gives me a failure, and never a wrong answer. So `open` never passes over
   a block that it can't read, unless that's on the saved list. Nor does it give an older
   checkpoint, or any entry of an index that `create` has replaced or written over. There are two
   exceptions, since six erases can't remove every old record, and rules 2 and 9 have them too.
   - A record with two or more flipped bits in every copy that was written whole may pass for a torn
     write. One flipped bit is never enough. For a replaced index to come back, every record of the
     new one has to be spoiled or erased. `replace` writes two if it finds an old one, but the
     earlier is soon erased.
   - A hidden record may win if no old record could be read during `create`, one reads well later,
     and the maker's list was no longer than the list that the old index started with.
6. Without `replace`, `create` never harms an index, unless its records are all spoiled, or in
   listed blocks that can't be read.
7. I never lose an entry to a damaged node without being told a span that holds its key. Giving up a
   node is a change, and never brings back a deleted or overwritten value. Once I've given up those
   that I'm told of, a checkpoint succeeds if it can read what it needs, and saves every change
   accepted since the damage happened.
8. While there's a replacement left, a block going bad fails no call and loses no change.
9. A block that's set aside is never erased or programmed again, nor after reopening, once a
   checkpoint has saved it. A checkpoint saves them all, even those that it finds itself. `replace`
   keeps them too, unless their list is lost and I put its block on the maker's list, which then
   takes its place.
10. The cache stays within its bound, however large the index grows, and after a refused change too.
11. With blocks of 4 KiB or more, and a flash that isn't nearly full, scattered inserts write far
    fewer bytes than a leaf each would. The count that I'm told is always true.
12. While a node stays damaged or unreadable, retrying a call that it stopped doesn't wear the
    flash.

## Other rules that a user would notice
### Changes and checkpoints
- A range whose first key is above its last is empty. Deleting it still counts as a change.
- A periodic checkpoint is made just before an insert or a deletion, and doesn't include it. One
  also comes early if the flash is short of space. With periodic checkpoints off, that change fails
  with `needs_checkpoint` instead, and may do so again after one.
- A query may write, since it can evict a changed node. A checkpoint may move a batch, so it can
  fail on a damaged leaf too. That loses no change.
- A checkpoint judges an outline by what's on the flash, even if its node is cached or a deletion
  hides it.
- A checkpoint with nothing new also reads the root, the record and the saved list, and fails with
  `flash_fault` if it can't. It writes nothing unless the root or the list is spoiled, or neither
  copy of the record is perfect.
- A record that a crash left just one bit short of a whole copy counts as written.

### Memory and space
- New changes take up to two thirds of the cache. They count in `cached_nodes` by their memory.
- A call may hold a few nodes beyond `cache_nodes`, at most the square of the tree's levels. While
  it reclaims space, the cache counts as at least three nodes a level. After a query that fails,
  it's the next call that evicts the extra ones.
- Scans remember up to about 1,024 spans that they found to be all deleted, in some 20 KB.
- `free_blocks` doesn't allow for the blocks that changes still in memory will fill.
- A deleted span's space comes back when its deletion reaches the leaves, or when space is short.
- Inserts leave some blocks free so that deletions and checkpoints always fit: 10 for a tree of 2
  levels, 24 for 4 and 34 for 5. A tree whose root is about to split counts as a level taller.
- Leaves are seldom full, so allow 40 bytes for an entry of 16. A leaf that deletions leave under
  half full is merged with a neighbor if they fit. Packing saves writes and not blocks, and just how
  many entries fit depends on how they arrived.
- A node that never changes isn't moved to even out the wear.

### Bad blocks
- Only a failed erase or program gets a block set aside. A failed read never does.
- `bad_blocks()` is in rising order, and lists the block that caused `worn_out`. No checkpoint can
  save that one, so it's found again after reopening.
- `create` and `open` hold back as many replacements as they can, and add none later. They leave the
  least with which deletions and checkpoints always work: 4 blocks for a tree of 2 levels, 14 for 4
  and 22 for 5. So even a chip that was filled with no replacements gets some. Until space comes
  back, each deletion there may take a checkpoint.
- If there's a replacement or a bad block, two more blocks are held back for the saved list, and
  `free_blocks` leaves them out.
- If the saved list is damaged and some block can't be read, `open` fails with `flash_fault`. So it
  does on a blank chip with such a block, which `create` can tell from one with an index.

### Damaged nodes
- Damage is reported by the first call that reads it.
- Once a damaged or unreadable node has stopped a batch, no batch moves until that node is given up
  or reads well again. Until then, a call that needs one moved fails as it did.
- Such nodes are found one at a time, and each may cost the writes of one unfinished pour. If one
  only stopped a merge after a pour, the retry goes on without that merge, and so may write.
- `give_up` judges a block by what's on the flash, even if its node is cached. It returns none for a
  block under a damaged outline, since it's that outline which calls fail on. It reads the outline
  of every interior node.
- `give_up` returns none for the root's block, since the root is always in memory.
- The node that `give_up` names to go first is a damaged one above it, or one that stops a pour when
  dozens of give-ups have left only the blocks that the pour needs. On a full flash, a damaged
  outline also goes before a leaf, once under two blocks a level are spare.
- On a full flash, `give_up` may need a checkpoint, as a deletion may.
- A node that's given up leaves an empty one in its place. If blocks are short, a neighbor takes its
  span instead.
- The blocks under a damaged outline come back when it's given up. If another interior outline is
  damaged too, they're stranded until that's given up as well.

### Used chips
- Without `replace`, a record that `create` can read counts even in a block on the maker's list,
  since that may be the last checkpoint of a live index. `replace` is the way to reuse a chip whose
  old record won't erase. On a chip with no index, it's a plain `create`.
- `replace` fails with `damaged(block)` for a damaged saved list, and with `flash_fault` if any page
  of that list's block can't be read.
- If the old index's last record is in a listed block that can't be read, `replace` keeps the saved
  list of the latest one that can. If it's another page there that can't be read, it keeps the last
  list if it can make that out from the rest, and otherwise goes ahead without it.
- Until its first record is durable, `replace` has only the replacements that fit beside the old
  index. So with a larger `max_bad_blocks` than a full chip had, it may wear out sooner.
- The first version of this package reports a packed node as damaged. A chip with a saved list
  mustn't go back to a version from before such lists, which would write over the list and the last
  checkpoint's record.
