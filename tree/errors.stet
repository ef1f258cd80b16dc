pub type Error =
  // The flash didn't finish an operation.
  | flash_fault
  // An earlier write failed, so the index has to be opened again.
  | must_reopen
  // This block doesn't hold what was written to it.
  | damaged(Size)
  // `open` found no checkpoint on the flash.
  | no_index
  // `create` found one.
  | already_exists

Error is Shown {
  fn text(self) -> Text {
    match self {
      :flash_fault => "the flash didn't finish an operation"
      :must_reopen => "a write to the flash failed, so the index has to be opened again"
      :damaged(block) => "block {block} of the flash is damaged"
      :no_index => "the flash has no index"
      :already_exists => "the flash already has an index"
    }
  }
}
