// Visiting every entry, to read it or to repair it.

part of slots

// How many steps ahead a walk fetches its groups into the cache.
const lookahead = 16

// Every addition does this, and so may change the order of the next walk.
inline fn Slots.stir_history(edit self, hash: u64) {
  // The factor is odd, so no run of later hashes can wipe out the earlier ones.
  @history = @history *% 0x2545_f491_4f6c_dd1d +% hash
}

// Where in the scattered order a walk starts. Tables with different keys start at different places,
// or else the first entries of each would have the same few homes in a table that they're copied
// to.
inline fn Slots.walk_start(self) -> Size {
  claim result < @groups()

  Probe(@history, @groups()).group
}

// Returns the group that a walk over the table takes at this step. Taking its neighbors too would
// be faster, but their entries would all have one home in a smaller table that they're copied to.
inline fn Slots.group_for(self, start: Size, step: Size) -> Size {
  require start < @groups(), step < @groups()
  claim result < @groups()
  claim every group in 0..@groups() {
    (group == result) == (step_for(group, start, @groups()) == step)
  } by {
    scattering_undoes_itself(group, @groups())
  }

  place = if start + step < @groups() { start + step } else { start + step - @groups() }
  proof scattering_undoes_itself(place, @groups())
  upcoming = scattered(place + lookahead, @groups())
  @tags.prefetch(upcoming)
  @entries.prefetch(upcoming)
  scattered(place, @groups())
}

pub fn Slots.each<Position: Number, E>(self, visit: fn(Position) fails E) fails E {
  // It visits each entry once, and no other slot.
  claim if succeeds {
    every slot: Slot { Slots.visit_slot(_, slot).calls.size == Int(@is_live(slot)) }
  }

  start = @walk_start()
  for step in 0..@groups() {
    invariant every slot: Slot {
      Slots.visit_slot(_, slot).calls.size == Int(@is_live(slot) and @is_walked(slot, start, step))
    }

    group = @group_for(start, step)
    for lane in live_lanes(@tags[group]) {
      invariant every left in 0..group_size {
        if _rest.includes(left) { @tags[group][left] < deleted }
      }

      invariant every slot: Slot {
        is_done = if slot.group == group {
          not _rest.includes(slot.lane)
        } else {
          @is_walked(slot, start, step)
        }

        Slots.visit_slot(_, slot).calls.size == Int(@is_live(slot) and is_done)
      }

      @visit_slot(Slot { group, lane }, visit)
    }
  }
}

inline fn Slots.visit_slot<Position: Number, E>(self, slot: Slot, visit: fn(Position) fails E)
    fails E {
  visit(@position(slot))
}

// Gives each entry a new position, or erases it.
pub fn Slots.remap(edit self, new_position: fn(Position) -> Position?) {
  claim @has_kept_sound(old self)
  claim every slot: Slot { @has_remapped(old self, slot, new_position) }

  start = @walk_start()
  for step in 0..@groups() {
    invariant @has_kept_sound(old self)
    invariant every slot: Slot {
      if @is_walked(slot, start, step) {
        @has_remapped(old self, slot, new_position)
      } else {
        @has_left(old self, slot)
      }
    }

    @remap_group(@group_for(start, step), new_position)
  }
}

inline fn Slots.remap_group(edit self, group: Size, new_position: fn(Position) -> Position?) {
  require group < @groups()
  claim @has_kept_sound(old self)
  claim every slot: Slot {
    if slot.group == group {
      @has_remapped(old self, slot, new_position)
    } else {
      @has_left(old self, slot)
    }
  }

  for lane in live_lanes(@tags[group]) {
    invariant @has_kept_sound(old self)
    invariant every left in 0..group_size {
      if _rest.includes(left) { @tags[group][left] < deleted }
    }

    invariant every other: Slot {
      if other.group == group and not _rest.includes(other.lane) {
        @has_remapped(old self, other, new_position)
      } else {
        @has_left(old self, other)
      }
    }

    slot = Slot { group, lane }
    match new_position(@position(slot)) {
      some(position) => @set_position(slot, position)
      none => @erase(slot)
    }
  }
}
