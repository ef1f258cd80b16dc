// Times five nights of a survey that are kept in one index, with the default options. It logs where
// the time went, and exits with 1 if a digest of every answer isn't what the first version gave.
//
// Its one optional argument is how keys are chosen: scattered (the default), rising or clustered.

import asteroid_index { Entry, Index, create, open }
import splitmix
import asteroid_index/flash { Flash, Geometry }
import asteroid_index/simulated_flash { Chip }

const nights = 5
const detections_per_night = 2_000_000
const detections_per_lookup = 200
const detections_per_cloud = 20_000
const scans_per_night = 1000
const entries_per_scan = 1000

table Keys  | digest: u64 {
  scattered | 15904435514780380974
  rising    | 1420911289938652970
  clustered | 749936112049324337
}

// No two detections have the same key, and every key is even.
fn Keys.of(self, number: Int) -> u64 {
  match self {
    :scattered => splitmix.mix(u64(number)) & ~u64(1)
    :rising => u64(number) << 40

    // Each exposure is a narrow span of keys, whose 4096 detections come in no order.
    :clustered => (splitmix.mix(u64(number / 4096)) <<% 20) | u64(number * 2531 % 4096 * 2)
  }
}

fn random(number: Int) -> u64 { splitmix.mix(~u64(number)) }

data Digest { count: Int = 0, sum: u64 = 0 }

fn Digest.add(edit self, entry: Entry) {
  @count += 1
  @sum = @sum.rotate_left(1) +% (entry.key ^ entry.value)
}

fn observe(edit index: Index, keys: Keys, night: Int, edit digest: Digest) {
  for number in night * detections_per_night..(night + 1) * detections_per_night {
    index.insert(keys.of(number), u64(number))
    seen = number + 1
    if seen % detections_per_lookup == 0 {
      // Every other lookup is for an odd key, which was never inserted.
      key = keys.of(Int(random(seen) % u64(seen))) | u64(seen / detections_per_lookup % 2)
      if index.get(key) is some(value) { digest.add(Entry { key, value }) }
    }

    if seen % detections_per_cloud == 0 {
      width = u64.max_value() / 1000
      first = random(number) % (u64.max_value() - width)
      index.delete_range(first, first + width)
    }
  }

  index.checkpoint()
}

fn scan_around(edit index: Index, keys: Keys, night: Int, edit digest: Digest) {
  for number in night * scans_per_night..(night + 1) * scans_per_night {
    first = keys.of(Int(random(number) % u64((night + 1) * detections_per_night)))
    for entry in index.scan(first, u64.max_value(), limit: entries_per_scan) { digest.add(entry) }
  }
}

fn main() -> u8 {
  keys = Keys.from_name(Env.args().first()?.utf8() else "scattered") else {
    Log.line("keys can be scattered, rising or clustered")
    return 2
  }

  var chip = Chip.new(Geometry { blocks: 4096 }), digest = Digest {}
  with Flash = edit chip {
    var index = create()
    for night in 0..nights {
      start = Clock.monotonic()
      observe(edit index, keys, night, edit digest)
      observed = Clock.monotonic()
      index = open()
      opened = Clock.monotonic()
      scan_around(edit index, keys, night, edit digest)
      scanned = Clock.monotonic()
      index.each(0, u64.max_value(), entry => digest.add(entry))

      Console.print("night {night + 1}: {digest.count} answers, digest {digest.sum}")
      times = [observed - start, opened - observed, scanned - opened, Clock.monotonic() - scanned]
      Log.line("ms to observe, open, scan and pass: {times.map(time => time.ms())}")
    }
  }

  Log.line("{chip.bytes_programmed / (nights * detections_per_night)} bytes written an insert")
  if digest.sum == keys.digest { 0 } else { 1 }
}
