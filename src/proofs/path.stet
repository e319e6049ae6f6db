// Lemmas about paths and clues.

part of path

pub proof fn probe_leaves_true_clue(probe: Probe, hash: u64, groups: Int) {
  require probe.is_on_path(hash, groups)
  claim clue_fits(probe.clue(), probe.group, hash, groups)
}

pub proof fn waiting_fits_anywhere(groups: Int) {
  require groups > 0
  claim every hash: u64 {
    every group in 0..groups { clue_fits(waiting, group, hash, groups) }
  }
}

// When the table doubles, an entry that was at home is at home in the half that its clue names.
pub proof fn split_leaves_true_clue(clue: Clue, group: Int, hash: u64, groups: Int) {
  require groups > 0
  claim if clue_fits(clue, group, hash, groups) and has_turn(clue) and not is_displaced(clue) {
    clue_fits(later_turns(clue), 2 * group + Int(goes_to_upper_half(clue)), hash, 2 * groups)
  }

  turn_is_right(clue, hash, groups)
}

proof fn turn_is_right(clue: Clue, hash: u64, groups: Int) {
  require groups > 0
  claim if turns_fit(clue % one_stride, spare_of(hash, groups)) and has_turn(clue) {
    group_at(hash, 0, 2 * groups) == 2 * group_at(hash, 0, groups) + Int(goes_to_upper_half(clue))
      and turns_fit(later_turns(clue), spare_of(hash, 2 * groups))
  }

  starts_at_home(hash, groups)
  starts_at_home(hash, 2 * groups)
  doubling_takes_a_spare_bit(hash, groups)
  prove goes_to_upper_half(clue) == (clue % 64 >= 32)
}

proof fn doubling_takes_a_spare_bit(hash: u64, groups: Int) {
  require groups > 0
  claim home_of(hash, 2 * groups) == 2 * home_of(hash, groups) + spare_of(hash, groups) / (1 << 63)
  claim spare_of(hash, 2 * groups) == 2 * spare_of(hash, groups) % (1 << 64)
}

proof fn product_has_home_and_spare(hash: u64, groups: Size) {
  require groups > 0
  claim mixed(hash).mul_high(u64(groups)) == home_of(hash, groups)
  claim mixed(hash) *% u64(groups) == spare_of(hash, groups)
}

proof fn starts_at_home(hash: u64, groups: Int) {
  require groups > 0
  claim group_at(hash, 0, groups) == home_of(hash, groups)
}

proof fn next_group(hash: u64, strides: Int, groups: Int) {
  require strides >= 0, groups > 0
  claim group_at(hash, strides + 1, groups)
    == (group_at(hash, strides, groups) + strides + 1) % groups

  prove distance(strides + 1) == distance(strides) + strides + 1
}

proof fn back_to_home(hash: u64, strides: Int, groups: Size) {
  require 0 <= strides <= 3, groups.is_power_of_two()
  claim (group_at(hash, strides, groups) - distance(strides)) & (groups - 1)
    == group_at(hash, 0, groups)

  mask_undoes_sum(Size(home_of(hash, groups)), Size(distance(strides)), groups)
}

proof fn mask_undoes_sum(a: Size, b: Size, n: Size) {
  require n.is_power_of_two(), a < n
  claim (((a + b) & (n - 1)) - b) & (n - 1) == a by bits
}

// A lap has only as many strides as there are groups, and it comes to them all.
pub proof fn no_group_comes_twice(hash: u64, strides: Int, groups: Size) {
  require groups.is_power_of_two(), 0 <= strides < groups
  claim strides_to(hash, group_at(hash, strides, groups), groups) == strides

  pigeonhole_in_range(range_list(0, groups), group => place_in_lap(hash, group, groups), 0, groups)
}

// This is `strides_to` with an answer for any input, as a lemma's closure needs.
spec fn place_in_lap(hash: u64, group: Int, groups: Size) -> Int {
  if groups.is_power_of_two() and 0 <= group < groups { strides_to(hash, group, groups) } else { 0 }
}

// In a table of 2^width groups. The answer for a table of half that size either lands on the group,
// or half a table away from it, and in that case its mirror image lands on the group.
spec fn strides_between(home: Int, group: Int, width: Int) -> Int {
  opaque

  require home >= 0, width >= 0, 0 <= group < 1 << width
  decreases width
  claim 0 <= result < 1 << width and (home + distance(result)) % (1 << width) == group

  if width == 0 { return 0 }
  half = 1 << (width - 1)
  strides = strides_between(home, group % half, width - 1)
  prove 1 << width == 2 * half
  proof one_of_a_pair_lands(home, group, strides, half)
  if (home + distance(strides)) % (2 * half) == group { strides } else { 2 * half - 1 - strides }
}

proof fn one_of_a_pair_lands(home: Int, group: Int, strides: Int, half: Int) {
  require home >= 0, 0 <= strides < half, 0 <= group < 2 * half
  require (home + distance(strides)) % half == group % half
  claim (home + distance(strides)) % (2 * half) == group
    or (home + distance(2 * half - 1 - strides)) % (2 * half) == group

  near = home + distance(strides)
  far = home + distance(2 * half - 1 - strides)
  distance_is_whole(strides)
  distance_is_whole(2 * half - 1 - strides)
  prove far == near + (2 * half - 2 * strides - 1) * half
  halves = near / half - group / half
  prove near == halves * half + group
  if halves % 2 == 0 {
    even_halves_vanish(near, halves, half, group)
  } else {
    even_halves_vanish(far, halves + 2 * half - 2 * strides - 1, half, group)
  }
}

proof fn even_halves_vanish(total: Int, halves: Int, half: Int, rest: Int) {
  require total >= 0, halves % 2 == 0, 0 <= rest < 2 * half, total == halves * half + rest
  claim total % (2 * half) == rest
}

proof fn distance_is_whole(strides: Int) {
  require strides >= 0
  claim distance(strides) >= 0 and 2 * distance(strides) == strides * (strides + 1)

  if strides > 0 { distance_is_whole(strides - 1) }
}

proof fn scattering_reverses_bits(step: Size, count: Size, width: Int) {
  require 1 <= width < 64, count == 1 << width
  claim scattered(step, count) == u64(step).reverse_bits() >> (64 - width)

  high_half_is_shift(u64(step).reverse_bits(), width)
}

proof fn high_half_is_shift(bits: u64, width: Int) {
  require 1 <= width < 64
  claim bits.mul_high(u64(1) << width) == bits >> (64 - width) by { cases width }
}

pub proof fn clue_limits_strides(clue: Clue, group: Int, hash: u64, groups: Size) {
  require groups.is_power_of_two(), 0 <= group < groups
  claim if clue_fits(clue, group, hash, groups) and not is_too_far(clue) {
    strides_to(hash, group, groups) < max_strides
  }

  if clue / one_stride < groups { no_group_comes_twice(hash, clue / one_stride, groups) }
}
