// The path that each hash takes through a table's groups. The first of them is its home.

part proofs/path

// A place on a hash's path. Its strides are 1, 2, 3 and so on, which visit every group once when
// their number is a power of two.
pub data Probe { group: Size, stride: Size, turns: Turns }

// Which half of its home a hash goes to at each of the next doublings, from the top bit down. There
// are up to five of those bits, and then a 1 to mark their end.
pub type Turns = u8 where it < 64

const next_turn: Turns = 0b10_0000

// Spreads out weak hashes, such as plain ids. The top bits of the result choose the home, so when a
// table doubles, the hashes that were at home in group g go to 2g and 2g + 1.
inline fn mixed(hash: u64) -> u64 {
  factor: u64 = 0x9e37_79b9_7f4a_7c15
  ((hash *% factor) ^ hash.mul_high(factor)) *% factor
}

// Treats the bits as a fraction, and returns that much of `count`. If this were marked inline, its
// claim would no longer spare its callers a bounds check.
fn scaled(bits: u64, count: Size) -> Size {
  require count > 0
  claim result < count

  Int(bits.mul_high(u64(count)))
}

pub inline fn Probe.new(hash: u64, groups: Size) -> Probe {
  require groups > 0
  claim result.group < groups and result.stride == 0
  claim result.is_on_path(hash, groups) and result.has_all_turns()

  bits = mixed(hash)
  spare_bits = bits *% u64(groups)
  proof starts_at_home(hash, groups)
  proof product_has_home_and_spare(hash, groups)
  Probe { group: scaled(bits, groups), stride: 0, turns: u8(spare_bits >> 58) | 1 }
}

pub inline fn Probe.advance(edit self, groups: Size) {
  require groups.is_power_of_two(), @stride < 1 << 56
  claim never panics
  claim @group < groups and @stride == old @stride + 1
  claim every hash: u64 {
    if (old self).is_on_path(hash, groups) { @is_on_path(hash, groups) }
  } by {
    next_group(hash, old @stride, groups)
  }

  @stride += 1
  @group = (@group + @stride) & (groups - 1)
}

// An entry's clue is a byte that usually tells its home, so that its record needn't be hashed. The
// top two bits count the strides that it took from there, up to three, and the rest are its turns.
pub type Clue = u8

const one_stride: Clue = 0b0100_0000
pub const max_strides = 3

// The clue for an entry that's placed here.
pub inline fn Probe.clue(self) -> Clue { u8(min(@stride, max_strides)) * one_stride + @turns }

pub inline fn is_displaced(clue: Clue) -> Bool { clue >= one_stride }

// The entry has come too far for its clue to tell its home.
pub inline fn is_too_far(clue: Clue) -> Bool { clue >= max_strides * one_stride }

// A cleaning gives this clue to each far entry that it has yet to place again. It says that the
// entry is too far and has no turns, which is safe, since a far entry's turns are never used.
pub const waiting: Clue = max_strides * one_stride + next_turn

inline fn turns_of(clue: Clue) -> Turns { clue % one_stride }

pub inline fn has_turn(clue: Clue) -> Bool { turns_of(clue) != next_turn }

pub inline fn goes_to_upper_half(clue: Clue) -> Bool { clue & next_turn != 0 }

pub inline fn later_turns(clue: Clue) -> Turns { clue % next_turn * 2 }

// Returns the start of the path of an entry in this group, or none if it has come too far to tell.
pub inline fn retrace(group: Size, clue: Clue, groups: Size) -> Probe? {
  require groups.is_power_of_two(), group < groups
  claim (result is none) == (clue >= 3 * one_stride)
  claim if result is some(home) { home.group < groups and home.stride == 0 }

  // A clue leads back to its entry's home.
  claim every hash: u64 {
    if clue_fits(clue, group, hash, groups) and result is some(home) {
      home.is_on_path(hash, groups)
    }
  } by {
    back_to_home(hash, clue / one_stride, groups)
  }

  strides = Int(clue / one_stride)
  if strides == max_strides { return none }
  Probe {
    group: (group - strides * (strides + 1) / 2) & (groups - 1),
    stride: 0,
    turns: turns_of(clue),
  }
}

// The same, for once the table has doubled. It's also none if the entry has used up its turns.
pub inline fn retrace_doubled(group: Size, clue: Clue, groups: Size) -> Probe? {
  require groups.is_power_of_two(), group < groups <= 1 << 55
  claim (result is none) == (clue >= 3 * one_stride or not has_turn(clue))
  claim if result is some(home) { home.group < 2 * groups and home.stride == 0 }
  claim every hash: u64 {
    if clue_fits(clue, group, hash, groups) and result is some(home) {
      home.is_on_path(hash, 2 * groups)
    }
  } by {
    turn_is_right(clue, hash, groups)
  }

  if not has_turn(clue) { return none }
  home = try retrace(group, clue, groups)
  Probe {
    group: 2 * home.group + Int(goes_to_upper_half(clue)),
    stride: 0,
    turns: later_turns(clue),
  }
}

// Which of a table's `count` groups a walk visits at each step. The steps so far are always spread
// evenly, or else entries that a caller copies from a large table would pile up at the start of a
// small one.
pub inline fn scattered(step: Size, count: Size) -> Size {
  require count > 0
  claim result < count

  scaled(u64(step).reverse_bits(), count)
}

// A walk visits every group exactly once, since the group tells the step.
pub proof fn scattering_undoes_itself(step: Size, count: Size) {
  require count.is_power_of_two(), step < count
  claim scattered(scattered(step, count), count) == step

  width = count.trailing_zeros()
  if width > 0 {
    scattering_reverses_bits(step, count, width)
    scattering_reverses_bits(scattered(step, count), count, width)
  }
}

// How many strides a hash's path takes to reach a group. It reaches every one in a single lap.
pub spec fn strides_to(hash: u64, group: Int, groups: Size) -> Int {
  opaque

  require groups.is_power_of_two(), 0 <= group < groups
  claim 0 <= result < groups and group_at(hash, result, groups) == group

  strides_between(home_of(hash, groups), group, groups.trailing_zeros())
}

// The claims are written in terms of these definitions, which are never compiled.

spec fn home_of(hash: u64, groups: Int) -> Int {
  opaque

  require groups > 0
  claim 0 <= result < groups

  Int(mixed(hash)) * groups / (1 << 64)
}

// What's left of a hash once its home has been chosen.
spec fn spare_of(hash: u64, groups: Int) -> Int {
  opaque

  require groups > 0
  claim 0 <= result < 1 << 64

  Int(mixed(hash)) * groups % (1 << 64)
}

spec fn distance(strides: Int) -> Int { strides * (strides + 1) / 2 }

// Where a hash's path is after this many strides.
pub spec fn group_at(hash: u64, strides: Int, groups: Int) -> Int {
  opaque

  require strides >= 0, groups > 0
  claim 0 <= result < groups

  (home_of(hash, groups) + distance(strides)) % groups
}

// The turns that come before the end mark are the top bits of `spare`.
spec fn turns_fit(turns: Int, spare: Int) -> Bool {
  opaque

  top = spare / (1 << 58)
  turns == top / 2 * 2 + 1
    or turns == top / 4 * 4 + 2
    or turns == top / 8 * 8 + 4
    or turns == top / 16 * 16 + 8
    or turns == top / 32 * 32 + 16
    or turns == 32
}

pub spec fn Probe.is_on_path(self, hash: u64, groups: Int) -> Bool {
  groups > 0
    and @group == group_at(hash, @stride, groups)
    and turns_fit(@turns, spare_of(hash, groups))
}

// It was made from a hash, and not retraced after a doubling, so its end mark is the lowest bit.
pub spec fn Probe.has_all_turns(self) -> Bool { @turns % 2 == 1 }

// Whether a clue is true of an entry that has this hash, and is in this group.
pub spec fn clue_fits(clue: Clue, group: Int, hash: u64, groups: Int) -> Bool {
  opaque

  strides = clue / one_stride
  groups > 0
    and (strides == max_strides or group == group_at(hash, strides, groups))
    and turns_fit(clue % one_stride, spare_of(hash, groups))
}
