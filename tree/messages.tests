// There are few keys, so that messages often meet, and they include both ends of the range.
const keys: List<u64> = [
  0,
  1,
  2,
  3,
  4,
  5,
  6,
  7,
  u64.max_value() - 2,
  u64.max_value() - 1,
  u64.max_value(),
]

type Pick = Int where 0 <= it < 11
type Change = insert(Pick, u8) | delete(Pick, Pick)

fn span_of(a: Pick, b: Pick) -> Span { Span { first: keys[min(a, b)], last: keys[max(a, b)] } }

fn batch_of(changes: [Change]) -> Messages {
  var batch = Messages.new()
  for change in changes {
    match change {
      :insert(pick, value) => batch.insert(Entry { key: keys[pick], value })
      :delete(a, b) => batch.delete(span_of(a, b))
    }
  }

  batch
}

// The plain version: the last change that mentions a key decides.
fn last_word(changes: [Change], pick: Int) -> Answer {
  for change in reverse changes {
    match change {
      :insert(other, value) => if other == pick { return :found(value) }
      :delete(a, b) => if a <= pick <= b or b <= pick <= a { return :deleted }
    }
  }

  :unknown
}

test "a deletion hides older entries and spares newer ones" {
  batch = batch_of([:insert(2, 20), :insert(5, 50), :delete(1, 4), :insert(3, 30)])
  expect batch.answer(0) == :unknown and batch.answer(2) == :deleted
  expect batch.answer(3) == :found(30) and batch.answer(5) == :found(50)
}

test "deletions that touch take the room of one" {
  expect batch_of([:delete(1, 2), :delete(5, 6), :delete(3, 4)]).deletions == [span_of(1, 6)]
}

test "two batches merge as if their changes were made in turn" (older: [Change], newer: [Change]) {
  var batch = batch_of(older)
  room = batch.size() + batch_of(newer).size()
  batch.absorb(batch_of(newer))
  expect batch.size() <= room
  for pick, key in keys { expect batch.answer(key) == last_word(older + newer, pick) }
}

test "a span's messages can be taken out of a batch" (changes: [Change], a: Pick, b: Pick) {
  span = span_of(a, b)
  var rest = batch_of(changes)
  taken = rest.within(span)
  expect rest.count_within(span) == taken.size()
  rest.forget(span)
  for pick, key in keys {
    answers = (taken.answer(key), rest.answer(key))
    expected = last_word(changes, pick)
    expect answers == if span.has(key) { (expected, :unknown) } else { (:unknown, expected) }
  }
}
