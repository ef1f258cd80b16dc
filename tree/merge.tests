import random
import ./entries { Entry }

// The plain version, one entry at a time.
fn plain_merge(older: [Entry], newer: [Entry]) -> List<Entry> {
  var merged = List<Entry>(), at = 0
  for entry in newer {
    while at < older.size and older[at].key < entry.key {
      merged.push(older[at])
      at += 1
    }

    merged.push(entry)
    if at < older.size and older[at].key == entry.key { at += 1 }
  }

  merged + older[at..]
}

fn columns(entries: [Entry]) -> Entries {
  Entries { keys: entries.map(entry => entry.key), values: entries.map(entry => entry.value) }
}

fn expect_plain_result(older: [Entry], newer: [Entry]) {
  merged = merge(columns(older).whole(), columns(newer).whole())
  expect merged == columns(plain_merge(older, newer))
}

// Each key is drawn from a range that ends at the largest u64, and is narrow if `bits` is small.
fn sorted_entries(edit rng: random.Rng, count: Int, bits: Int) -> List<Entry> {
  var keys = List.filled_by(count, _ => ~(rng.next() >> (64 - bits))).sorted()
  keys.dedup()
  keys.map(key => Entry { key, value: rng.next() })
}

test "batches of any sizes merge as they do one entry at a time" (seed: u16) {
  var rng = random.new(seed)
  for bits in [6, 10, 14, 64] {
    older = sorted_entries(edit rng, rng.below(1 << rng.below(11)), bits)
    newer = sorted_entries(edit rng, rng.below(1 << rng.below(11)), bits)
    expect_plain_result(older, newer)
  }
}

test "a key that's in both batches is noticed in any lane" {
  older = List.filled_by(80, i => Entry { key: u64(2 * i), value: 1 })
  for repeated in 0..80 {
    for skipped in 0..2 {
      newer = List.filled_by(80, i => Entry { key: u64(2 * i + Int(i != repeated)), value: 2 })
      expect_plain_result(older, newer[skipped..])
    }
  }
}
