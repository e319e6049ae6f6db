// Times the life of an indexed list: it's filled, searched, turned over, sorted and repaired.
// Usage: load [RECORDS REPEATS]
import hashindex { HashIndex }
import random
import splitmix
import xxh { xxh64 }

// The records have to fit the index's positions.
type RecordCount = Int where 1 <= it <= 0xffff_ffff

data Record { name: Text, id: Int }

type Catalog { records: List<Record>, by_name: HashIndex<u32> }

fn Catalog.find(self, name: Str) -> u32? {
  @by_name.find(xxh64(name), at => @records[at].name == name)
}

// Returns whether the name was new.
fn Catalog.add(edit self, name: Str, id: Int) -> Bool {
  lookup = @by_name.find_or_reserve(
    xxh64(name),
    u32(@records.size),
    at => @records[at].name == name,
    at => xxh64(@records[at].name),
  )

  if lookup is :reserved { @records.push(Record { name, id }) }
  lookup is :reserved
}

// Returns whether the name was there.
fn Catalog.remove(edit self, name: Str) -> Bool {
  gap = @by_name.remove(xxh64(name), at => @records[at].name == name) else return false
  _ = @records.swap_remove(gap)
  if gap < @records.size {
    @by_name.move(xxh64(@records[gap].name), u32(@records.size), gap)
  }

  true
}

// Sorts the records by name, and returns the new position for each old one.
fn sort(edit records: List<Record>) -> List<u32> {
  var order = List.filled_by(records.size, at => u32(at))
  order.sort_with((a, b) => records[a].name < records[b].name)
  var ranks = List.filled(records.size, u32(0))
  for rank, at in order { ranks[at] = u32(rank) }

  order.copy_from(ranks)
  for at in 0..records.size {
    while order[at] != at {
      rank = order[at]
      records.swap(at, rank)
      order.swap(at, rank)
    }
  }

  ranks
}

const padding = "/archive/quarterly-reports/northern-region/drafts/for-the-board/"

// Each id has its own name, of 30 to 80 bytes.
fn write_name(edit name: Text, id: Int) {
  scrambled = splitmix.mix(u64(id))
  name.clear()
  name.add(scrambled.hex(16))
  name.add(padding.first_bytes(14 + Int(scrambled % 51)))
}

// A name to ask about, and whether the catalog should have it by then.
data Request { id: Int, is_known: Bool }

const batch_size = 1024

// Times `count` steps, each of which returns whether it knew its name. The names are made a batch
// at a time, while the clock is stopped.
fn time(count: Size, next: fn(Int) -> Request, step: fn(Str, Request) -> Bool) -> Duration {
  var spent = 0s, requests = List<Request>(), names = List.filled_by(batch_size, _ => Text())
  for first in 0..count by batch_size {
    requests.clear()
    for at in first..min(first + batch_size, count) { requests.push(next(at)) }
    for at, request in requests { write_name(edit names[at], request.id) }

    start = Clock.monotonic()
    for at, request in requests {
      if step(names[at], request) != request.is_known { panic("wrong answer for {request.id}") }
    }

    spent += Clock.monotonic() - start
  }

  spent
}

// After every five new names, an earlier one is met again.
fn time_filling(edit catalog: Catalog, edit rng: random.Rng, count: RecordCount) -> Duration {
  time(
    count + count / 5,
    at => {
      added = at - at / 6
      is_known = at % 6 == 5
      Request { id: if is_known { rng.below(added) } else { added }, is_known }
    },
    (name, request) => not catalog.add(name, request.id),
  )
}

fn time_lookups(catalog: Catalog, edit rng: random.Rng, lookups: Size) -> Duration {
  time(
    lookups,
    _ => {
      id = rng.below(2 * catalog.records.size)
      Request { id, is_known: id < catalog.records.size }
    },
    (name, _) => catalog.find(name) is not none,
  )
}

// Each round removes a record at random, and adds a new one.
fn time_turnover(edit catalog: Catalog, edit rng: random.Rng, rounds: Size) -> Duration {
  var ids = catalog.records.map(record => record.id), replaced = 0
  time(
    2 * rounds,
    at => {
      is_known = at % 2 == 0
      if is_known { replaced = rng.below(ids.size) } else { ids[replaced] = ids.size + at }
      Request { id: ids[replaced], is_known }
    },
    (name, request) => {
      if not request.is_known { return not catalog.add(name, request.id) }
      catalog.remove(name) catch error { panic("{error}") }
    },
  )
}

// Only the repair is timed, and not the sort.
fn time_repair(edit catalog: Catalog) -> Duration {
  ranks = sort(edit catalog.records)
  start = Clock.monotonic()
  catalog.by_name.remap(at => ranks[at])
  spent = Clock.monotonic() - start
  for at, record in catalog.records {
    if catalog.find(record.name) != u32(at) { panic("the repair lost {record.id}") }
  }

  spent
}

fn requested_load() -> (RecordCount, Size)? {
  match Env.args() {
    [] => (6_500_000, 1)
    [count, repeats] => (try RecordCount.of(try count.to_int()), try Size.of(try repeats.to_int()))
    else => none
  }
}

fn main() -> u8 {
  (count, repeats) = requested_load() else {
    Log.line("usage: load [RECORDS REPEATS]")
    return 2
  }

  steps = count * 20 / 13  // That's 10 million for 6.5 million records.
  var rng = random.new(1), fill = 0s, lookups = 0s, turnover = 0s, repair = 0s
  for _ in 0..repeats {
    var catalog = Catalog { records: [], by_name: HashIndex<u32>.new() }
    fill += time_filling(edit catalog, edit rng, count)
    lookups += time_lookups(catalog, edit rng, steps)
    turnover += time_turnover(edit catalog, edit rng, steps)
    repair += time_repair(edit catalog)
  }

  phases =
    "fill {fill.ms()}, lookups {lookups.ms()}, turnover {turnover.ms()}, repair {repair.ms()}"
  Console.print("{(fill + lookups + turnover + repair).ms()} ms: {phases}")
  0
}
