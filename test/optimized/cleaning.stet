// Times the cleaning of large tables whose keys are crowded.
import hashindex { HashIndex }
import xxh { xxh64 }
import ../helpers { BadRead, Disk, check, counts, fallible, span, visited }

fn time<E>(work: fn() fails E) -> Duration fails E {
  start = Clock.monotonic()
  work()
  Clock.monotonic() - start
}

fn batch_of(first: Int, last: Int) -> List<u32> { span(first, last).map(at => u32(at)) }

fn status(position: u32) -> Str {
  if position < 1_000_000 {
    "delivered"
  } else if position < 1_500_000 {
    "cancelled"
  } else {
    "open"
  }
}

fn status_hash(position: u32) -> u64 { xxh64(status(position)) }

fn count_orders(index: HashIndex<u32>, wanted: Str) -> Int {
  index.count_all(xxh64(wanted), at => status(at) == wanted)
}

fn open_orders<E>(edit index: HashIndex<u32>, hash_of: fn(u32) -> u64 fails E) fails E {
  batch = batch_of(1_500_000, 1_999_999)
  spent = time(() => index.insert_all(xxh64("open"), batch, hash_of))
  Console.print("the batch of open orders took {spent.ms()} ms")
  check(spent < 2s, "a batch that cleans takes under two seconds")
  check(counts(index) == (1_500_000, 1_703_936, 0), "the table is clean, at the same size")
  for (name, count) in [("delivered", 1_000_000), ("cancelled", 0), ("open", 500_000)] {
    check(count_orders(index, name) == count, "{name} counts {count}")
  }
}

fn check_orders_by_status() {
  var index = HashIndex<u32>.new()
  index.insert_all(xxh64("delivered"), batch_of(0, 999_999), status_hash)
  index.insert_all(xxh64("cancelled"), batch_of(1_000_000, 1_499_999), status_hash)
  _ = index.remove_all(xxh64("cancelled"), at => status(at) == "cancelled")
  check(counts(index) == (1_000_000, 1_703_936, 500_000), "each removal left a marker")

  var other = copy index
  open_orders(edit other, status_hash)

  before = visited(index)
  var disk = Disk { bad_read: 899_999 }
  has_failed = {
    open_orders(edit index, at => disk.read(at, status_hash(at)))
    false
  } catch BadRead {
    true
  }

  check(has_failed, "the 900,000th read fails the batch")
  check(counts(index) == (1_000_000, 1_703_936, 500_000), "the counts stay")
  check(count_orders(index, "open") == 0 and visited(index) == before, "the entries stay")

  disk = Disk { bad_read: 1_000_000 }
  open_orders(edit index, at => disk.read(at, status_hash(at)))
}

// The first million records share this many keys evenly, and the rest have one of their own.
fn even_hash(position: Int, keys: Int) -> u64 {
  if position < 1_000_000 { xxh64(u64(position % keys).le_bytes()) } else { xxh64("first") }
}

fn check_even_keys<E>(keys: Int, hash_of: fn(u32) -> u64 fails E) fails E {
  batches =
    List.filled_by(keys, key => List.filled_by(1_000_000 / keys, at => u32(at * keys + key)))
  var index = HashIndex<u32>.new()
  index.insert_all(xxh64("first"), batch_of(1_000_000, 1_099_999), at => even_hash(at, keys))
  for key, batch in batches {
    index.insert_all(even_hash(key, keys), batch, at => even_hash(at, keys))
  }

  _ = index.remove_all(xxh64("first"), at => at >= 1_000_000)
  check(index.deletion_markers() > 0, "there's something to clean")

  var hashed = 0
  spent = time(() => index.clean_up(at => {
    hashed += 1
    hash_of(at)
  }))

  Console.print("cleaning {keys} keys took {spent.ms()} ms")
  check(spent < 1s, "a cleaning takes under a second")
  check(E is nothing or hashed <= index.size(), "one that can fail hashes no more than it holds")
  check(counts(index) == (1_000_000, 1_703_936, 0), "the table is clean, at the same size")
  for key, batch in batches {
    listed = index.find_all(even_hash(key, keys), at => at % keys == key)
    check(listed == batch, "each key lists just its own positions")
  }
}

fn main() {
  for keys in [10, 100, 1000, 10_000] {
    check_even_keys(keys, at => even_hash(at, keys))
    check_even_keys(keys, at => fallible(even_hash(at, keys)))
  }

  check_orders_by_status()
}
