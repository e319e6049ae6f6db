// Tries both safe ways to put a record in front of a list.
import hashindex { HashIndex }
import random

type Repair = last_record_first | remap

// A record is just its hash.
type Store { records: List<u64> = [], index: HashIndex<Int> = HashIndex<Int>.new() }

fn Store.push(edit self, record: u64) {
  @index.insert_new(record, @records.size, at => @records[at])
  @records.push(record)
}

fn Store.push_front(edit self, record: u64, repair: Repair) {
  match repair {
    :last_record_first => for at, moved in reverse @records { @index.move(moved, at, at + 1) }
    :remap => @index.remap(at => at + 1)
  }

  @records.insert(0, record)
  @index.insert_new(record, 0, at => @records[at])
}

fn Store.find(self, record: u64) -> Int? { @index.find(record, at => @records[at] == record) }

test "two ids with one tag are still found after a shift, once the table has grown" {
  var store = Store {}
  for id in [7, 263] { store.push(u64(id)) }
  store.push_front(1, each(Repair.all))
  for id in u64(1000)..=1023 { store.push(id) }

  expect store.index.size() == 27 and store.index.capacity() == 52
  expect store.find(7) == 1 and store.find(263) == 2
}

// A move tells entries apart by their tags and positions, so these records have just two tags.
test "no record is lost after any shifts, however the table grows" (repair: Repair, seed: u64) {
  var rng = random.new(seed), store = Store {}
  for number in u64(0)..220 {
    record = (seed +% number) <<% 8 | u64(rng.below(2))
    if rng.below(10) == 0 { store.push_front(record, repair) } else { store.push(record) }
  }

  for position, record in store.records { expect store.find(record) == position }
}
