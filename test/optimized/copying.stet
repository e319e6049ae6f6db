// Copies the first entries that are visited in each of many large indexes into one.
import hashindex { HashIndex }
import ../helpers { check, position_hash }

const sample_size = 100_000

// The first positions of each index, as `each` comes to them and as `remap` asks about them.
data Samples { visited: List<u32> = [], repaired: List<u32> = [] }

data Enough {}

fn take_samples(indexes: Int, size: Size) -> Samples {
  var samples = Samples {}
  for number in 0..indexes {
    var index = HashIndex<u32>.new(size)
    for position in u32(number * size)..u32((number + 1) * size) {
      index.insert_new(position_hash(position), position, position_hash)
    }

    end = (number + 1) * sample_size / indexes
    index.each(at => {
      if samples.visited.size == end { fail Enough {} }
      samples.visited.push(at)
    }) catch Enough {}

    index.remap(at => {
      if samples.repaired.size < end { samples.repaired.push(at) }
      at
    })
  }

  samples
}

fn check_spread(sample: [u32]) {
  var index = HashIndex<u32>.new(), hashed = 0, compared = 0
  for position in sample {
    index.insert_new(position_hash(position), position, at => {
      hashed += 1
      position_hash(at)
    })
  }

  for position in sample {
    found = index.find(position_hash(position), at => {
      compared += 1
      at == position
    })

    check(found == position, "each record is found")
  }

  Console.print("{sample.size} records: growing hashed {hashed}, and lookups compared {compared}")
  check(sample.size == sample_size, "the sample is whole")
  check(hashed < 25_000 and compared < 150_000, "the sample spreads out")
}

fn main() {
  for (indexes, size) in [(1000, 100_000), (100, 100_000), (10_000, 10_000)] {
    samples = take_samples(indexes, size)
    check_spread(samples.visited)
    check_spread(samples.repaired)
    check(take_samples(indexes, size) == samples, "the same calls give the same samples")
  }
}
