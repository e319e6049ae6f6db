// Times `change_key` beside the removal and addition that it replaces, on a million records.
import hashindex { HashIndex }
import splitmix { mix }

const count: u32 = 1_000_000
const rounds = 10

// A record is just its key's hash, so that the time is mostly the table's. Prints the mean time.
fn time<E>(label: Str, change: fn(edit HashIndex<u32>, [u64], u32, u64) fails E) fails E {
  var hashes = List.filled_by(count, at => mix(u64(at))), index = HashIndex<u32>.new()
  for position, hash in hashes { index.insert_new(hash, u32(position), at => hashes[at]) }

  start = Clock.monotonic()
  for round in 1..=rounds {
    for position in u32(0)..count {
      new_hash = mix(u64(round * count + position))
      change(edit index, hashes, position, new_hash)
      hashes[position] = new_hash
    }
  }

  nanoseconds = (Clock.monotonic() - start).float_seconds() * 1e9 / F64(rounds * count)
  Console.print("{label.pad_end(24)}{nanoseconds.to_fixed(0).pad_start(6)} ns")
}

fn main() {
  time("change_key", (index, hashes, position, new_hash) => {
    index.change_key(position, hashes[position], new_hash, at => hashes[at])
  })

  time("remove and insert_new", (index, hashes, position, new_hash) => {
    _ = index.remove(hashes[position], at => at == position) else panic("{position} isn't indexed")
    index.insert_new(new_hash, position, at => hashes[at])
  })
}
