// The helpers that any test can use. A program can't import a .tests file, so they're here, and
// those that only .tests files need are in tests/fixtures.tests.
import hashindex { HashIndex }
import xxh { xxh64 }

// A program's `expect`.
pub fn check(holds: Bool, rule: Str) {
  if not holds { panic("it isn't true that {rule}") }
}

// The numbers from `first` to `last`, including both.
pub fn span(first: Int, last: Int) -> List<Int> {
  List.filled_by(last - first + 1, at => first + at)
}

// A good hash, for a record whose key is its position.
pub fn position_hash(position: u32) -> u64 { xxh64(u64(position).le_bytes()) }

// The name that a record has once it has been renamed this many times.
pub fn draft_name(position: u32, round: Int) -> Text { "draft {round} of {position}" }

pub fn counts<Position: Number>(index: HashIndex<Position>) -> (Int, Int, Int) {
  (index.size(), index.capacity(), index.deletion_markers())
}

// The positions, in the order that `each` comes to them.
pub fn visited<Position: Number>(index: HashIndex<Position>) -> List<Position> {
  var positions = List<Position>()
  index.each(at => positions.push(at))
  positions
}

// Reads are numbered from 0, on each Disk.
pub data BadRead { number: Int }

// Stands in for a caller's storage during one call. It notes the positions that it's asked about,
// and fails one read. Nothing may be read after that.
pub data Disk { bad_read: Int? = none, asked: List<Int> = [] }

pub fn Disk.read<T: Plain>(edit self, position: Int, answer: T) -> T fails BadRead {
  number = @asked.size
  if @bad_read is some(bad) and number > bad { panic("{position} was read after a failure") }
  @asked.push(position)
  if number == @bad_read { fail BadRead { number } }
  answer
}

// A cleaning takes another route if `hash_of` can fail, whether or not it does. This gives one that
// type, and never fails or allocates.
pub fn fallible(hash: u64) -> u64 fails BadRead { hash }
