pub type Error =
  // The flash didn't finish an operation. If that was a read, the call can be made again.
  | flash_fault
  // An earlier write failed, so the index has to be opened again.
  | must_reopen
  // This block doesn't hold what was written to it. `give_up` gets an index past it.
  | damaged(Size)
  // There's no room for an insert. Queries, deletions and checkpoints still work.
  | full
  // There's no room until the last checkpoint's blocks are freed, and periodic checkpoints are off.
  | needs_checkpoint
  // A block went bad with no replacement left, so the index has to be opened again. Or else
  // `create` was left too few good blocks.
  | worn_out
  // `open` found no checkpoint on the flash.
  | no_index
  // `create` found one, and `replace` was off.
  | already_exists

Error is Shown {
  fn text(self) -> Text {
    match self {
      :flash_fault => "the flash didn't finish an operation"
      :must_reopen => "a write to the flash failed, so the index has to be opened again"
      :damaged(block) => "block {block} of the flash is damaged"
      :full => "the flash is full"
      :needs_checkpoint => "the flash has no room until a checkpoint is made"
      :worn_out => "the flash has too many bad blocks"
      :no_index => "the flash has no index"
      :already_exists => "the flash already has an index"
    }
  }
}
