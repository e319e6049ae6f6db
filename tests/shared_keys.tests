// Tries the calls that take all the records of one key.
import hashindex { HashIndex }
import sim
import splitmix
import xxh { xxh64 }

// Questions are numbered from 0, in each call.
data BadRead { number: Int }

// Notes the positions that a call asks about, and fails one of its questions.
type Disk { bad_read: Int? = none, asked: List<Int> = [] }

fn Disk.read<T: Plain>(edit self, position: Int, answer: T) -> T fails BadRead {
  number = @asked.size
  @asked.push(position)
  if number == @bad_read { fail BadRead { number } }
  answer
}

fn span(first: Int, last: Int) -> List<Int> { List.filled_by(last - first + 1, at => first + at) }

// Positions 0 to 103, at capacity, all under the hash 7.
fn full_index() -> HashIndex<Int> {
  var index = HashIndex<Int>.new(104)
  for position in 0..104 { index.insert_new(7, position, _ => 7) }
  index
}

fn index_of(customers: [Text]) -> HashIndex<Int> {
  var index = HashIndex<Int>.new()
  for position, name in reverse customers {
    index.insert_new(xxh64(name), position, at => xxh64(customers[at]))
  }

  index
}

fn orders_of(index: HashIndex<Int>, customers: [Text], name: Str) -> List<Int> fails nothing {
  positions = index.find_all(xxh64(name), at => customers[at] == name)
  expect index.count_all(xxh64(name), at => customers[at] == name) == positions.size
  positions
}

test "each customer's orders are listed in ascending order, and counted" {
  customers: List<Text> = ["ann", "bob", "ann", "cy", "ann", "bob", "ann"]
  index = index_of(customers)
  expect orders_of(index, customers, "ann") == [0, 2, 4, 6]
  expect orders_of(index, customers, "bob") == [1, 5]
  expect orders_of(index, customers, "dee") == []
}

test "listing and counting ask just what a lookup that finds nothing does" {
  spread = each(1, 5, 40, 1000)
  var index = HashIndex<Int>.new()
  hashes = List.filled_by(832, at => splitmix.mix(u64(at % spread)) & ~0xec)
  for position, hash in hashes { index.insert_new(hash, position, at => hashes[at]) }
  index.remap(at => if at % 7 == 0 { none } else { at })

  for hash in hashes[..40] {
    var lookup = Disk {}, listing = Disk {}, counting = Disk {}
    expect index.find(hash, at => lookup.read(at, false)) is none
    expect index.find_all(hash, at => listing.read(at, true)) == lookup.asked.sorted()
    expect index.count_all(hash, at => counting.read(at, true)) == lookup.asked.size
    expect listing.asked == lookup.asked and counting.asked == lookup.asked
    expect Set.of(lookup.asked).size == lookup.asked.size
  }
}

test "listing and counting can fail at any question, and then ask no more" {
  index = full_index()
  for number in 0..104 {
    var listing = Disk { bad_read: number }, counting = Disk { bad_read: number }
    expect index.find_all(7, at => listing.read(at, true)) fails BadRead { number }
    expect index.count_all(7, at => counting.read(at, true)) fails BadRead { number }
    expect listing.asked.size == number + 1 and counting.asked.size == number + 1
  }

  expect index.find_all(7, _ => true) == span(0, 103)
}

test "counting allocates nothing, even if the check can fail" {
  index = full_index()
  var evens = 0, all = 0
  allocated = sim.bytes_allocated(() => {
    evens = index.count_all(7, at => at % 2 == 0)
    all = index.count_all(7, at => if at < 104 { true } else { fail BadRead { number: at } })
  })

  expect allocated == 0 and evens == 52 and all == 104
}
