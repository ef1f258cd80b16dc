// Indexes a night of scattered detections, and reports the time and the wear. It then recovers the
// index and compares it with a plain list, and replaces it. It exits with 1 if they differ, or the
// new one isn't empty, or either cost too much.
//
// Its one optional argument is the number of detections.

import asteroid_index { Entry, Index, Options, Stats, create, open }
import splitmix
import asteroid_index/flash { Flash, Geometry }
import asteroid_index/simulated_flash { Chip }

const options = Options {}
const detections_between_clouds = 20_000
const lookups = 20_000

// The mix is one to one, so no two detections have the same key.
fn detection(number: Int) -> Entry { Entry { key: splitmix.mix(u64(number)), value: u64(number) } }

// Each cloud spoils a span of 1/1024 of all keys.
fn cloud(number: Int) -> (u64, u64) {
  first = splitmix.mix(~u64(number)) / 2
  (first, first + (1 << 54))
}

fn observe(edit index: Index, count: Size) {
  for number in 0..count {
    if number % detections_between_clouds == 0 {
      (first, last) = cloud(number)
      index.delete_range(first, last)
    }

    entry = detection(number)
    index.insert(entry.key, entry.value)
  }

  index.checkpoint()
}

// The plain version: a detection survives unless a later cloud covers it.
fn survives(number: Int, count: Size) -> Bool {
  key = detection(number).key
  for later in (number + 1).round_up(
    detections_between_clouds
  )..count by detections_between_clouds {
    (first, last) = cloud(later)
    if first <= key <= last { return false }
  }

  true
}

fn timed<T, E>(title: Str, work: fn() -> T fails E) -> T fails E {
  start = Clock.monotonic()
  outcome = work()
  Console.print("{title} in {(Clock.monotonic() - start).ms()} ms")
  outcome
}

fn is_recovered_exactly(count: Size) -> Bool {
  var index = timed("Recovered", () => open(options))
  scanned = timed("Scanned everything", () => index.scan(0, u64.max_value()))
  sample = List.filled_by(lookups, i => i * count / lookups)
  found = timed("Looked up {lookups.with_commas()} scattered keys", () => {
    sample.map(number => index.get(detection(number).key))
  })

  survivors = List.filled_by(count, number => number).filter(number => survives(number, count))
  scanned == survivors.map(detection).sorted_by(entry => entry.key)
    and found
      == sample.map(number => if survives(number, count) { some(u64(number)) } else { none })
}

fn is_replaced_cheaply() -> Bool {
  stats = timed("Replaced it", () => create(options, replace: true)).stats()
  Console.print("That erased {stats.blocks_erased} blocks, and left {stats.free_blocks} free")
  var index = open(options)
  stats.blocks_erased <= 6 and index.scan(0, u64.max_value()).is_empty()
}

fn megabytes(bytes: Int) -> Text { "{(F64(bytes) / 1e6).to_fixed(1)} MB" }

// Returns whether the index wrote under a hundredth of what a leaf for each insert would, counted
// that truly, and held no more than its cache and one path with its neighbors.
fn report_cost(stats: Stats, chip: Chip, geometry: Geometry, count: Size) -> Bool {
  erases = chip.erase_counts()
  leaf_per_insert = count * geometry.block_size() / 2
  Console.print("""
    Wrote {megabytes(stats.bytes_written)}, which is {stats.bytes_written / count} bytes an insert
      a half-full leaf for each insert would be {megabytes(leaf_per_insert)}
      a single page for each insert would be {megabytes(count * geometry.page_size)}
    Erased {stats.blocks_erased.with_commas()} blocks, and each of the {geometry.blocks} at most {erases.max() else 0} times
    The tree's {stats.levels} levels leave {stats.free_blocks} blocks free, and at most {stats.peak_cached_nodes} nodes were in memory
    """)
  stats.bytes_written * 100 < leaf_per_insert
    and stats.bytes_written == chip.bytes_programmed
    and stats.peak_cached_nodes <= options.cache_nodes + 2 * stats.levels
}

type Count = Int where 10_000 <= it <= 1_000_000_000

fn requested_count() -> Count? {
  argument = Env.args().first() else return 2_000_000
  Count.of(try argument.to_int())
}

fn main() -> u8 {
  count = requested_count() else {
    Log.line("the number of detections has to be from 10000 to 1000000000")
    return 2
  }

  geometry = Geometry { blocks: max(count / 1000, 64) }
  var chip = Chip.new(geometry)
  stats = with Flash = edit chip {
    var index = create(options)
    timed("Indexed {count.with_commas()} detections", () => observe(edit index, count))
    index.stats()
  }

  is_cheap = report_cost(stats, chip, geometry, count)
  is_exact = with Flash = edit chip { is_recovered_exactly(count) }
  Console.print(
    if is_exact { "It agrees with a plain list" } else { "It DIFFERS from a plain list" }
  )
  is_replaced = with Flash = edit chip { is_replaced_cheaply() }
  if is_exact and is_cheap and is_replaced { 0 } else { 1 }
}
