// Compares the index with a Map that keeps its own copy of each name, on lists that are long enough
// for the table to double many times.
import hashindex { HashIndex }
import random
import xxh { xxh64 }

// Only the bits of a hash that are in `mask` are used, so a smaller mask makes a poorer hash.
type Roster { names: List<Text> = [], index: HashIndex, plain: Map<Text, u32> = Map(), mask: u64 }

fn Roster.add(edit self, name: Str) {
  lookup = @index.find_or_reserve(
    xxh64(name) & @mask,
    u32(@names.size),
    at => @names[at] == name,
    at => xxh64(@names[at]) & @mask,
  )

  expect lookup == if @plain.get(name) is some(position) { :found(position) } else { :reserved }
  if lookup is :reserved {
    @plain[name] = u32(@names.size)
    @names.push(name)
  }
}

fn Roster.remove(edit self, name: Str) {
  removed = @index.remove(xxh64(name) & @mask, at => @names[at] == name)
  expect removed == @plain.swap_remove(name)
  gap = removed else return
  _ = @names.swap_remove(gap)
  if gap < @names.size {
    @index.move(xxh64(@names[gap]) & @mask, u32(@names.size), gap)
    @plain[@names[gap]] = gap
  }
}

fn Roster.sort(edit self) {
  sorted = @names.sorted()
  for at, name in sorted { @plain[name] = u32(at) }
  @index.remap(at => @plain.get(@names[at]))
  @names = sorted
}

fn name_of(number: Int) -> Text { "archive/quarterly-reports/{number}.pdf" }

// About half of the names end up on the list. They come and go as it grows, so the table has
// markers in it when it doubles.
fn compare_with_map(name_count: Int, mask: u64, seed: u64) {
  var roster = Roster { index: HashIndex<u32>.new(), mask }, rng = random.new(seed)
  for _ in 0..3 * name_count {
    roster.add(name_of(rng.below(name_count)))
    roster.remove(name_of(rng.below(name_count)))
  }

  roster.sort()
  expect roster.index.size() == roster.plain.size
  for number in 0..name_count {
    name = name_of(number)
    found = roster.index.find(xxh64(name) & mask, at => roster.names[at] == name)
    expect found == roster.plain.get(name)
  }
}

test "the index agrees with a Map on a long list of names" {
  compare_with_map(6300, each(u64.max_value(), u64.max_value() <<% 8, 0x1ff), 1)
}

test "it agrees for any part of the hash" (name_count: u8, mask: u64, seed: u64) {
  compare_with_map(4 * Int(name_count), mask, seed)
}
