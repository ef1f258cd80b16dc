import random
import ./messages { all_keys }

type Keys = scattered | few | rising | close_pairs | outliers

fn Keys.draw(self, step: Int, edit rng: random.Rng) -> u64 {
  match self {
    :scattered => rng.next()
    :few => u64.max_value() - u64(rng.below(90))
    :rising => u64(step)
    :close_pairs => (u64(rng.below(8)) << 61) | u64(rng.below(200))  // Their tags are the same.
    :outliers => if step < 100 {
      (1 << 40) + u64(rng.below(5000))
    } else {
      rng.next() >> rng.below(64)
    }
  }
}

fn Keys.draw_span(self, step: Int, edit rng: random.Rng) -> Span {
  (a, b) = (@draw(rng.below(step + 1), edit rng), @draw(step, edit rng))
  Span { first: min(a, b), last: min(a, b) + ((max(a, b) - min(a, b)) >> rng.below(8)) }
}

test "an inbox agrees with a sorted batch" (seed: u16) {
  set_time_limit(120s)
  var rng = random.new(seed)
  keys = Keys.all[seed % 5]
  bucket_size: BucketSize = [2, 5, 16, 256][seed / 5 % 4]
  var inbox = Inbox.new(bucket_size, 150 * bucket_size), plain = Messages.new()
  for step in 0..600 {
    if inbox.is_full() { break }
    if rng.chance(0.02) {
      span = keys.draw_span(step, edit rng)
      inbox.delete(span)
      plain.delete(span)
    } else {
      entry = Entry { key: keys.draw(step, edit rng), value: u64(step) }
      inbox.insert(entry)
      plain.insert(entry)
    }

    expect inbox.footprint <= 150 * bucket_size and inbox.size() >= plain.size()
    if step % 20 != 0 { continue }
    span = keys.draw_span(step, edit rng)
    expect inbox.answer(span.first) == plain.answer(span.first)
    expect inbox.within(span) == plain.within(span)
    expect inbox.count_entries_within(span) >= plain.within(span).entries.size()

    narrow = inbox.narrowed(span, 10)
    expect narrow == span or (span.covers(narrow) and inbox.count_entries_within(narrow) >= 10)
  }

  expect inbox.within(all_keys) == plain
    and inbox.count_entries_within(all_keys) == inbox.entry_count
  for key in plain.entries.keys { expect inbox.answer(key) == plain.answer(key) }
}

test "scattered keys fill most of the inbox's memory, with few splits" {
  var inbox = Inbox.new(256, 50_000), rng = random.new(1)
  for _ in 0..32_000 { inbox.insert(Entry { key: rng.next() >> 20, value: 0 }) }
  expect inbox.buckets.size - (inbox.zone_starts.size - 1) < 5
}

// Rising keys leave a bucket of 5 with only 2 entries when it splits.
test "making zones keeps within the inbox's memory, even if every entry lands in one of them" {
  max_footprint = each(2800, 3100, 4600)
  var inbox = Inbox.new(5, max_footprint)

  // Deletions keep the sample too small for zones, and leave many empty buckets.
  for number in 0..570 {
    inbox.insert(Entry { key: u64(number) << 10, value: 0 })
    if number % 38 == 37 { inbox.delete(all_keys) }
  }

  // These take no more memory, so they're let in without a look at whether zones are due.
  expect inbox.try_insert(Entry { key: u64.max_value(), value: 0 })
  for number in 0..570 * 3 {
    _ = inbox.try_insert(Entry { key: u64(number * 1024 / 3), value: 0 })
  }

  allowed = inbox.next_footprint()
  inbox.insert(Entry { key: 5, value: 0 })
  expect inbox.footprint <= allowed <= max_footprint
}
