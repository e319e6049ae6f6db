// Times each call on an index of a million records, whose ten keys have 100,000 each.
import hashindex { HashIndex }

const count: u32 = 1_000_000
const keys: u32 = 10

fn hash_of(position: u32) -> u64 { position % keys }

// Prints the mean time of a step. Each step returns whether it got the right answer.
fn time(label: Str, steps: Int, step: fn(Int) -> Bool) {
  start = Clock.monotonic()
  for at in 0..steps {
    if not step(at) { panic("{label} went wrong at step {at}") }
  }

  milliseconds = (Clock.monotonic() - start).float_seconds() * 1e3 / F64(steps)
  Console.print("{label.pad_end(24)}{milliseconds.to_fixed(3).pad_start(10)} ms")
}

// The single calls each take a thousand of the first key's records, spread evenly along its path.
fn sample(step: Int) -> u32 { u32(step * 1000) }

fn time_single_calls(take index: HashIndex<u32>) {
  time("find", 1000, step => index.find(0, at => at == sample(step)) is not none)
  time("move", 1000, step => {
    index.move(0, sample(step), sample(step) + count) catch _ { return false }
    true
  })

  time("insert_new", 1000, step => {
    index.insert_new(0, sample(step), hash_of)
    true
  })

  time("remove", 1000, step => index.remove(0, at => at == sample(step) + count) is not none)
  time("clean_up", 1, _ => {
    index.clean_up(hash_of)
    index.deletion_markers() == 0
  })
}

fn main() {
  batches = List.filled_by(keys, key => List.filled_by(count / keys, at => u32(at * keys + key)))
  var index = HashIndex<u32>.new(), singly = HashIndex<u32>.new()
  time("load by insert_all", 1, _ => {
    for key, batch in batches { index.insert_all(u64(key), batch, hash_of) }
    index.size() == count
  })

  time("load by insert_new", 1, _ => {
    for position in u32(0)..count { singly.insert_new(hash_of(position), position, hash_of) }
    singly.size() == count
  })

  time_single_calls(copy index)
  time("find_all", keys, key => index.find_all(u64(key), at => hash_of(at) == key) == batches[key])
  time("count_all", keys, key => index.count_all(u64(key), at => hash_of(at) == key) == 100_000)
  time("remove_all", keys, key => index.remove_all(u64(key), at => hash_of(at) == key).size > 0)
}
