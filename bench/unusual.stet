// Times loads that are unlike a survey's, so that tuning for one doesn't spoil the others. It
// prints a digest of each one's answers, and logs its time and wear.

import asteroid_index { Index, Options, create }
import splitmix
import asteroid_index/flash { Flash, Geometry }
import asteroid_index/simulated_flash { Chip }

const last_key = u64.max_value()

fn key(number: Int) -> u64 { splitmix.mix(u64(number)) }

fn fill(edit index: Index, count: Int) {
  for number in 0..count { index.insert(key(number), ~key(number + 1)) }
}

table Load         | blocks: Int | options: Options {
  tiny             | 64          | Options {}
  small_cache      | 1024        | Options { cache_nodes: 4 }
  many_checkpoints | 1024        | Options { checkpoint_every: 1000 }
  crowded_flash    | 480         | Options {}
  few_keys         | 1024        | Options {}
  many_deletions   | 1024        | Options {}
  cached_lookups   | 1024        | Options {}
  short_scans      | 1024        | Options {}
}

fn Load.run(self) -> u64 {
  var index = create(@options), digest: u64 = 0
  match self {
    :tiny => fill(edit index, 100)
    :small_cache | :many_checkpoints => fill(edit index, 1_000_000)
    :crowded_flash => fill(edit index, 2_000_000)
    :few_keys => for number in 0..5_000_000 { index.insert(key(number) % 50_000, u64(number)) }
    :many_deletions => for number in 0..500_000 {
      index.insert(key(number), 1)
      index.delete_range(key(number / 2) >> 20 << 20, key(number / 2))
    }
    :cached_lookups => {
      fill(edit index, 200_000)
      for number in 0..1_000_000 { digest +%= index.get(key(number % 300_000)) else 1 }
    }
    :short_scans => for number in 0..200_000 {
      index.insert(key(number), 1)
      for entry in index.scan(~key(number), last_key, limit: 3) { digest +%= entry.key }
    }
  }

  index.checkpoint()
  index.each(0, last_key, entry => { digest = digest.rotate_left(1) +% (entry.key ^ entry.value) })
  digest
}

fn main() {
  for load in Load.all {
    start = Clock.monotonic()
    var chip = Chip.new(Geometry { blocks: load.blocks })
    digest = with Flash = edit chip { load.run() }
    Console.print("{load.name}: digest {digest}")
    Log.line("{load.name}: {Clock.monotonic() - start}, {chip.bytes_programmed / 1024} KiB written")
  }
}
