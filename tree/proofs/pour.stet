// What the pieces that take a node's place mean.

part of pour

// What the inbox's entries in a span say about a key, if they're being poured there.
spec fn poured(inbox: Inbox, span: Span, is_poured: Bool, key: u64) -> Answer {
  if is_poured and span.has(key) and inbox.value_of(key) is some(value) {
    :found(value)
  } else {
    :unknown
  }
}

spec fn row_of(pieces: [Piece], level: Int) -> Row {
  Row {
    level,
    pivots: pieces[min(pieces.size, 1)..].map(piece => piece.first),
    children: pieces.map(piece => Child.stored(piece.stub)),
  }
}

proof fn pieces_join(lower: [Piece], upper: [Piece], level: Int, own: Span) {
  require lower.size > 0 and upper.size > 0 and level > 0

  spec (left, pivot, right) = (row_of(lower, level), upper[0].first, row_of(upper, level))
  spec both = row_of(lower + upper, level)
  claim both.is_whole() == (left.is_whole() and right.is_whole())
  claim if own.first < pivot <= own.last
      and left.is_inside(own.before(pivot))
      and right.is_inside(own.from(pivot)) {
    both.is_inside(own) and every key: u64 {
      both.value_of(key) == if key < pivot { left.value_of(key) } else { right.value_of(key) }
    }
  }

  prove both.pivots == left.pivots + [pivot] + right.pivots
    and both.children == left.children + right.children
  rows_join(left, pivot, right, own)
}

// Whether some leaves have been cut from the start of a long one, whose other entries are `rest`.
spec fn is_cut(pieces: [Piece], rest: Messages, own: Span) -> Bool {
  rest.is_inside(own)
    and rest.deletions.is_empty()
    and (pieces.is_empty()
      or (rest.entries.keys.first() is some(least)
        and own.first < least
        and row_of(pieces, 1).is_whole()
        and row_of(pieces, 1).is_inside(own.before(least))))
}

spec fn cut_value(pieces: [Piece], rest: Messages, key: u64) -> u64? {
  rest.says(key).value(row_of(pieces, 1).value_of(key))
}

proof fn later_keys_keep_cut(
  pieces: [Piece],
  before: Messages,
  rest: Messages,
  own: Span,
  added: Span,
) {
  require is_cut(pieces, before, own) and own.covers(added)
  require every key: u64 { key < added.first or cut_value(pieces, before, key) is none }
  require rest.deletions.is_empty()
    and every key: u64 { added.has(key) or rest.says(key) == before.says(key) }
  claim is_cut(pieces, rest, own)

  if before.entries.keys.first() is some(least) {
    prove cut_value(pieces, before, least) is not none
    prove rest.says(rest.entries.keys[0]) is :found(_)
  }
}

proof fn leaf_joins_row(pieces: [Piece], piece: Piece, leaf: Messages, own: Span) {
  require Child.stored(piece.stub).is_labeled()
    and piece.stub.node.is_like(Node { messages: leaf })
    and leaf.is_inside(own)
  require pieces.is_empty()
    or (own.first < piece.first <= own.last
      and leaf.is_inside(own.from(piece.first))
      and row_of(pieces, 1).is_whole()
      and row_of(pieces, 1).is_inside(own.before(piece.first)))

  spec row = row_of(pieces + [piece], 1)
  claim row.is_whole()
    and row.is_inside(own)
    and every key: u64 { row.value_of(key) == cut_value(pieces, leaf, key) }

  alone = row_of([piece], 1)
  prove alone.is_whole() and every key: u64 { alone.value_of(key) == leaf.says(key).value(none) }
  if pieces.is_empty() {} else {
    prove alone.is_inside(own.from(piece.first))
    pieces_join(pieces, [piece], 1, own)
    prove every key: u64 { key < piece.first or row_of(pieces, 1).value_of(key) is none }
  }
}

spec fn uses(stubs: [Stub], cost: Cost) -> Int {
  stubs.count(stub => cost == :block(stub.link.block))
}

// Whether the cache has gained just the blocks that have been written since.
spec fn Pour.is_noted(self, cache: Cache, before: Pour, cache_before: Cache) -> Bool {
  if cache.is_trusted() {
    cache_before.is_trusted() and leaves_a_block(cache, cache_before) and every cost: Cost {
      cache.count(cost) - uses(@written, cost)
        == cache_before.count(cost) - uses(before.written, cost)
    }
  } else {
    true
  }
}

// What the tree will have gained, once the replaced nodes are given up.
spec fn Pour.gain(self, cost: Cost) -> Int { uses(@written, cost) - uses(@replaced, cost) }

// Whether one row of children has grown into another by what's been written and replaced since.
spec fn Pour.explains(self, before: Pour, row: Row, was: Row) -> Bool {
  every cost: Cost {
    row.count(cost) - @gain(cost) == was.count(cost) - before.gain(cost)
  }
}

spec fn no_children() -> Row { row_of([], 0) }

spec fn leaves_a_block(cache: Cache, before: Cache) -> Bool {
  cache.spare_blocks() >= min(before.spare_blocks(), 1)
    and cache.unused_blocks() >= min(before.unused_blocks(), 1)
}
