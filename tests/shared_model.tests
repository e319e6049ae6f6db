// Compares an index whose keys are shared with a plain search of its records, through every call.
import hashindex { HashIndex, NotIndexed }
import random
import /test/helpers { BadRead, Disk }
import ./fixtures { snapshot }

// A record is just its key. A position whose record has gone is never used again.
type Store { records: List<Int?> = [], index: HashIndex<Int>, rng: random.Rng }

const key_count = 8

// The keys share two tags, and the first and last share a whole hash.
fn hash(key: Int) -> u64 { u64(key % 7 * 128) }

// Only a record that's indexed may be read.
fn read_key(edit disk: Disk, records: [Int?], position: Int) -> Int fails BadRead {
  disk.read(position, records[position] else panic("{position} isn't indexed"))
}

fn Store.positions_of(self, key: Int) -> List<Int> {
  List.filled_by(@records.size, at => Int(at)).filter(at => @records[at] == key)
}

fn Store.insert_all(edit self, key: Int, count: Size, edit disk: Disk) fails BadRead {
  var batch = List.filled_by(count, at => @records.size + at), capacity = @index.capacity()
  @rng.shuffle(edit batch)
  (size, markers) = (@index.size() + count, @index.deletion_markers())
  needs_upkeep = size > capacity or 13 * (size + markers) > 14 * capacity
  while capacity < size { capacity *= 2 }

  @index.insert_all(hash(key), batch, at => {
    if not needs_upkeep { panic("{at} was hashed for no reason") }
    hash(read_key(edit disk, @records, at))
  })

  @records.grow_by(count, key)
  expect @index.capacity() == capacity
  expect if needs_upkeep {
    @index.deletion_markers() == 0
  } else {
    markers - count <= @index.deletion_markers() <= markers
  }
}

fn Store.remove_all(edit self, key: Int, spacing: Int, edit disk: Disk) fails BadRead {
  capacity = @index.capacity()
  gone = @index.remove_all(
    hash(key),
    at => read_key(edit disk, @records, at) == key and at % spacing == 0,
  )
  expect gone == @positions_of(key).filter(at => at % spacing == 0)
  expect @index.capacity() == capacity
  for position in gone { @records[position] = none }
}

fn Store.make_random_call(edit self, edit disk: Disk) fails BadRead {
  (key, end) = (@rng.below(key_count), @records.size)
  some_position = @rng.choice(@positions_of(key))
  match @rng.below(13) {
    0 => if @index.size() < 200 { @insert_all(key, @rng.below(300), edit disk) }
    1..=3 => @insert_all(key, @rng.below(40), edit disk)
    4..=5 => @remove_all(key, 1 + @rng.below(3), edit disk)
    6 => {
      @index.insert_new(hash(key), end, at => hash(read_key(edit disk, @records, at)))
      @records.push(key)
    }
    7 => {
      lookup = @index.find_or_reserve(
        hash(key),
        end,
        at => @records[at] == key,
        at => hash(read_key(edit disk, @records, at)),
      )

      expect if lookup is :found(at) { @records[at] == key } else { some_position is none }
      if lookup is :reserved { @records.push(key) }
    }
    8 => if some_position is some(gone) {
      expect @index.remove(hash(key), at => at == gone) == gone
      @records[gone] = none
    }
    9 => if some_position is some(from) {
      @index.move(hash(key), from, end) catch _ { panic("{from} wasn't found") }
      @records[from] = none
      @records.push(key)
    }
    10 => {
      other = @rng.below(key_count)
      if some_position is some(first) and @rng.choice(@positions_of(other)) is some(second) {
        @index.swap(hash(key), first, hash(other), second) catch _ { panic("one wasn't found") }
        @records.swap(first, second)
      }
    }
    11 => if some_position is some(position) {
      other = @rng.below(key_count)
      @index.change_key(
        position,
        hash(key),
        hash(other),
        at => hash(read_key(edit disk, @records, at)),
      ) catch NotIndexed {
        panic("{position} wasn't found")
      }

      @records[position] = other
    }
    else => if @rng.below(2) == 0 {
      @index.remap(at => end - 1 - at)
      @records.reverse()
    } else {
      @index.clean_up(at => hash(read_key(edit disk, @records, at)))
    }
  }
}

test "each key lists what a search of the records finds, after any calls and failures" (seed: u64) {
  var store = Store { index: HashIndex<Int>.new(), rng: random.new(seed) }
  for _ in 0..60 {
    before = snapshot(store.index)
    var disk = Disk { bad_read: store.rng.below(if store.rng.below(3) == 0 { 50 } else { 5000 }) }
    store.make_random_call(edit disk) catch BadRead { expect snapshot(store.index) == before }

    expect store.index.size() == store.records.count(record => record is not none)
    for key in 0..key_count {
      expected = store.positions_of(key)
      expect store.index.find_all(hash(key), at => store.records[at] == key) == expected
      expect store.index.count_all(hash(key), at => store.records[at] == key) == expected.size
    }
  }
}
