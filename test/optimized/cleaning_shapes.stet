// Draws large tables of many shapes. However their keys are shared, and whichever entries have
// gone, cleaning one has to take about as long as filling a table of that size with unique keys.
import hashindex { HashIndex }
import random
import splitmix { mix }
import ../helpers { check, fallible }

const count = 13 << 16

// With unique keys a cleaning takes less time than filling, and with shared ones a few times as
// much.
const max_ratio = 25

// How the records are shared out among the keys.
type Sharing = evenly | few_have_most | half_are_unique

// Which entries go before the cleaning.
type Removal = some_keys | at_random | earliest | middle

data Shape { keys: Int, sharing: Sharing, removal: Removal, has_one_tag: Bool }

fn Shape.draw(edit rng: random.Rng, keys: Int) -> Shape {
  Shape {
    keys,
    sharing: Sharing.all[rng.below(Sharing.all.size)],
    removal: Removal.all[rng.below(Removal.all.size)],
    has_one_tag: rng.below(3) == 0,
  }
}

fn Shape.draw_hash(self, edit rng: random.Rng) -> u64 {
  key = match @sharing {
    :evenly => rng.below(@keys)
    :few_have_most => rng.below(1 + rng.below(1 + rng.below(@keys)))
    :half_are_unique => if rng.below(2) == 0 { rng.below(@keys) } else { rng.below(1 << 50) }
  }

  if @has_one_tag { mix(u64(key)) <<% 8 } else { mix(u64(key)) }
}

// The first record always goes, so that there's a marker to clean.
fn Shape.keeps(self, position: u32, hashes: [u64]) -> Bool {
  position > 0 and match @removal {
    :some_keys => mix(hashes[position]) % 3 != 0
    :at_random => mix(position) % 3 != 0
    :earliest => position >= count / 3
    :middle => not count / 10 <= position < count / 2
  }
}

// Each quarter of the records is loaded by one batch for each key, so the keys' paths interleave.
fn load(hashes: [u64]) -> HashIndex<u32> {
  var index = HashIndex<u32>.new(count)
  for first in 0..count by count / 4 {
    positions = List.filled_by(count / 4, at => u32(first + at))
    for hash, batch in positions.group_by(at => hashes[at]) {
      index.insert_all(hash, batch, at => hashes[at])
    }
  }

  index
}

// Takes the best of three, since other scripts run beside this one.
fn best_time<E>(start: HashIndex<u32>, work: fn(edit HashIndex<u32>) fails E) -> Duration fails E {
  var best = 1h
  for _ in 0..3 {
    var index = copy start
    began = Clock.monotonic()
    work(edit index)
    best = min(best, Clock.monotonic() - began)
  }

  best
}

fn main() {
  filling = best_time(HashIndex<u32>.new(), index => {
    for position in u32(0)..count { index.insert_new(mix(position), position, at => mix(at)) }
  })

  var rng = random.new(1)
  for round in 0..24 {
    shape = Shape.draw(edit rng, keys: 1 << (17 - round % 18))
    hashes = List.filled_by(count, _ => shape.draw_hash(edit rng))
    var index = load(hashes)
    index.remap(at => if shape.keeps(at, hashes) { at } else { none })
    check(index.deletion_markers() > 0, "there's something to clean")

    times = [
      best_time(index, table => table.clean_up(at => hashes[at])),
      best_time(index, table => table.clean_up(at => fallible(hashes[at]))),
    ]

    for spent in times {
      Console.print("{shape}: {spent.ms()} ms, where filling takes {filling.ms()}")
      check(spent < filling * max_ratio, "a cleaning takes time in proportion to the table")
    }
  }
}
