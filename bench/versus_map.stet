// Times the index on a list of names, beside a Map that keeps its own copy of each.
// Usage: versus_map [NAMES]
import hashindex { HashIndex }
import random

// The names have to fit the index's positions.
type NameCount = Int where 1 <= it <= 0xffff_ffff

fn numbered_names(prefix: Str, count: NameCount) -> List<Text> {
  List.filled_by(count, number => "{prefix}/quarterly-reports/{number.zero_pad(10)}.pdf")
}

// A short hash, like a Map's own, so that the times are mostly the tables'.
inline fn hash(name: [u8]) -> u64 {
  require 32 <= name.size <= 48

  front = fold(name.load_le64(0), name.load_le64(8))
  middle = fold(name.load_le64(16), name.load_le64(24))
  back = fold(name.load_le64(name.size - 16), name.load_le64(name.size - 8))
  front +% middle +% back
}

fn fold(a: u64, b: u64) -> u64 {
  (x, y) = (a ^ 0x9e37_79b9_7f4a_7c15, b ^ 0xd134_2543_de82_ef95)
  (x *% y) ^ x.mul_high(y)
}

// A shuffled copy, so that lookups reach the records in no particular order.
fn shuffled(names: [Text]) -> List<Text> {
  var order = List.filled_by(names.size, at => at), rng = random.new(1)
  rng.shuffle(edit order)
  order.map(at => names[at])
}

// Prints the mean time of a step. Each step returns whether it got the right answer.
fn time(label: Str, count: NameCount, step: fn(Int) -> Bool) {
  start = Clock.monotonic()
  for at in 0..count {
    if not step(at) { panic("{label} went wrong at step {at}") }
  }

  nanoseconds = (Clock.monotonic() - start).float_seconds() * 1e9 / F64(count)
  Console.print("{label.pad_end(16)}{nanoseconds.to_fixed(0).pad_start(6)} ns")
}

fn reserve(edit index: HashIndex, names: [Text], name: Str, position: Int) -> Bool {
  lookup =
    index.find_or_reserve(hash(name), u32(position), at => names[at] == name, at => hash(names[at]))

  lookup is :reserved
}

fn has(index: HashIndex, names: [Text], name: Str) -> Bool {
  index.find(hash(name), at => names[at] == name) is not none
}

fn time_index(count: NameCount, take names: List<Text>, present: [Text], absent: [Text]) {
  var index = HashIndex<u32>.new()
  time("index add", count, at => reserve(edit index, names, names[at], at))
  time("index hit", count, at => has(index, names, present[at]))
  time("index miss", count, at => not has(index, names, absent[at]))
  time("index replace", count, step => {
    gap = index.remove(hash(present[step]), at => names[at] == present[step]) else return false
    names[gap] = absent[step]
    reserve(edit index, names, absent[step], gap)
  })
}

fn time_map(count: NameCount, names: [Text], present: [Text], absent: [Text]) {
  var map = Map<Text, u32>()
  time("Map add", count, at => map.get_or_insert(names[at], u32(at)) == at)
  time("Map hit", count, at => map.has(present[at]))
  time("Map miss", count, at => not map.has(absent[at]))
  time("Map replace", count, step => {
    gap = map.swap_remove(present[step]) else return false
    map.get_or_insert(absent[step], gap) == gap
  })
}

fn requested_count() -> NameCount? {
  match Env.args() {
    [] => 1_000_000
    [count] => NameCount.of(try count.to_int())
    else => none
  }
}

fn main() -> u8 {
  count = requested_count() else {
    Log.line("usage: versus_map [NAMES]")
    return 2
  }

  names = numbered_names("archive", count)
  present = shuffled(names)
  absent = numbered_names("pending", count)
  time_map(count, names, present, absent)
  time_index(count, names, present, absent)
  0
}
