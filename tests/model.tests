// Compares the index with a plain search of the list that it indexes, as that list is changed.
import hashindex { HashIndex }
import random

// The fewer different hashes there are, the more their keys collide.
type HashCount = Int where 1 <= it <= 256

type Step =
  | add(u8)
  | add_run(u8, u8)
  | swap_remove(u8)
  | shift_remove(u8)
  | swap(u8, u8)
  | change_key(u8, u8)
  | keep_above(u8)
  | sort
  | clean_up

// `peak` is the most keys that there have been at once.
type Store { keys: List<u8> = [], index: HashIndex<Int>, hash_count: HashCount, peak: Int = 0 }

fn Store.new(hash_count: HashCount) -> Store { Store { index: HashIndex<Int>.new(), hash_count } }

// The first few hashes end in 255, 254 and 253, which share a tag.
fn hash(key: u8, count: HashCount) -> u64 { u64(Int(key) % count + 1) * 255 }

fn tag(key: u8, count: HashCount) -> u64 { min(hash(key, count) % 256, 253) }

fn compare(stored: u8, key: u8, count: HashCount) -> Bool {
  expect tag(stored, count) == tag(key, count)
  stored == key
}

fn Store.add(edit self, key: u8) {
  known = @keys.find(key)
  lookup = @index.find_or_reserve(
    hash(key, @hash_count),
    @keys.size,
    at => compare(@keys[at], key, @hash_count),
    at => hash(@keys[at], @hash_count),
  )

  expect lookup == if known is some(position) { :found(position) } else { :reserved }
  if known is none { @keys.push(key) }
  @peak = max(@peak, @keys.size)
}

fn Store.unindex(edit self, key: u8) -> Int? {
  removed = @index.remove(hash(key, @hash_count), at => compare(@keys[at], key, @hash_count))
  expect removed == @keys.find(key)
  removed
}

fn Store.rearrange(edit self, take keys: List<u8>) {
  @index.remap(at => keys.find(@keys[at]))
  @keys = keys
}

fn Store.apply(edit self, step: Step) {
  match step {
    :add(key) => @add(key)
    :add_run(first, count) => for offset in 0..count { @add(first +% u8(offset)) }
    :swap_remove(key) => if @unindex(key) is some(gap) {
      _ = @keys.swap_remove(gap)
      if gap < @keys.size { @index.move(hash(@keys[gap], @hash_count), @keys.size, gap) }
    }
    :shift_remove(key) => if @unindex(key) is some(gap) {
      _ = @keys.remove(gap)
      @index.remap(at => if at > gap { at - 1 } else { at })
    }
    :swap(a, b) => if @keys.find(a) is some(first) and @keys.find(b) is some(second) {
      @keys.swap(first, second)
      @index.swap(hash(a, @hash_count), first, hash(b, @hash_count), second)
    }
    :change_key(from, to) => if @keys.find(from) is some(position) and not @keys.has(to) {
      @index.change_key(
        position,
        hash(from, @hash_count),
        hash(to, @hash_count),
        at => hash(@keys[at], @hash_count),
      )

      @keys[position] = to
    }
    :keep_above(limit) => @rearrange(@keys.filter(key => key > limit))
    :sort => @rearrange(@keys.sorted())
    :clean_up => {
      @index.clean_up(at => hash(@keys[at], @hash_count))
      expect @index.deletion_markers() == 0
    }
  }

  // Whatever came and went, the table is the smallest that could hold the peak.
  var groups = 1
  while groups * 13 < @peak { groups *= 2 }
  expect @index.capacity() == groups * 13
  expect @index.size() == @keys.size
  expect @index.size() + @index.deletion_markers() <= groups * 14
}

fn Store.check_every_key(self) {
  for number in 0..256 {
    key = u8(number)
    found = @index.find(hash(key, @hash_count), at => compare(@keys[at], key, @hash_count))
    expect found == @keys.find(key)
  }
}

test "the index agrees with a search of the list" (hash_count: HashCount, steps: List<Step>) {
  var store = Store(hash_count)
  for step in steps {
    store.apply(step)
    store.check_every_key()
  }
}

// Generated steps are too few for markers to fill a table.
test "it still agrees through a long turnover, in which the table cleans itself" {
  var rng = random.new(each(1, 2)), store = Store(each(16, 64, 256)), cleanings = 0
  for _ in 0..2000 {
    while store.keys.size < 104 {
      markers = store.index.deletion_markers()
      store.apply(:add(u8(rng.below(256))))
      if markers > 1 and store.index.deletion_markers() == 0 {
        cleanings += 1
        store.check_every_key()
      }
    }

    store.apply(:swap_remove(store.keys[rng.below(104)]))
  }

  store.check_every_key()
  expect cleanings > 0
}
