test "blocks are used in turn, even if one comes free sooner" {
  var space = Space.new(3), used = List<Size>()
  for _ in 0..7 {
    block = space.allocate()
    used.push(block)
    space.release(block)
  }

  expect used == [0, 1, 2, 0, 1, 2, 0]
}

test "a checkpoint's block comes free only at the next checkpoint" {
  var space = Space.new(2)
  first = space.allocate()
  space.commit()
  space.release(first)
  second = space.allocate()
  expect second != first and space.free_count == 0 and space.pending_free_count == 1

  space.commit()
  expect space.allocate() == first
}

test "an outgoing index's blocks come free at the first checkpoint, and not before" {
  var space = Space.new(5)
  expect space.keep_outgoing([3, 0, 2, 2]) and space.free_count == 2
  expect space.allocate() == 4 and space.allocate() == 1

  space.commit()
  expect space.free_count == 3 and space.allocate() == 2
}
