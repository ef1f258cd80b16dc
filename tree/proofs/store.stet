// What one attempt at a write leaves true, for the proofs of the loops that try again.

part of store

spec fn has_only_gone_bad(block: Int) -> Bool {
  (every Flash.erase(other) failed e { e is BadBlock(_) and other == block })
    and every Flash.program(other, _, _) failed e { e is BadBlock(_) and other == block }
}

spec fn Store.is_writing(self, block: Size) -> Bool {
  not @has_failed and @space.blocks.get(block) is some(:fresh | :new_list)
}

// An attempt on a good block changes no mark. A bad one is set aside, and takes a replacement.
spec fn Store.has_tried(self, block: Size, is_good: Bool, before: Store) -> Bool {
  if @has_failed { return false }
  if is_good { return @space == before.space }
  @space.is_bad(block)
    and @space.bad_count == before.space.bad_count + 1
    and @space.replacements == before.space.replacements - 1
    and @space.pending_free_count == before.space.pending_free_count
    and @space.free_count == before.space.free_count + Int(before.space.holds_node(block))
    and every other: Int {
      other == block or @space.blocks.get(other) == before.space.blocks.get(other)
    }
}

spec fn Store.has_stopped(self, before: Store) -> Bool {
  @has_failed and every block: Int { @space.protects(block) == before.space.protects(block) }
}

// What a call's attempts on bad blocks leave true.
spec fn Store.carries_on_from(self, before: Store) -> Bool {
  not @has_failed
    and @is_intact == before.is_intact
    and @geometry == before.geometry
    and @space.pending_free_count == before.space.pending_free_count
    and @space.bad_count >= before.space.bad_count
    and @space.bad_count + @space.replacements == before.space.bad_count + before.space.replacements
    and every block: Int {
      @space.protects(block) == before.space.protects(block)
        and (before.space.is_free(block) or not @space.is_free(block))
        and (@space.is_bad(block) or not before.space.is_bad(block))
    }
}
