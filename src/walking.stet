// Visiting every entry, to read it or to repair it.

part of slots

// A walk over the table takes this many neighboring groups together.
const run_size = 8

fn Slots.runs(self) -> Size {
  claim result.is_power_of_two()

  @groups().ceil_div(run_size)
}

// Returns the groups that a walk over the table takes at this step, and fetches those for the next.
inline fn Slots.run_at(self, step: Size) -> (Size, Size) {
  require step < @runs()
  claim result.0 <= result.1 <= @groups()
  claim every group in 0..@groups() {
    (result.0 <= group < result.1) == (step_for(group, @runs()) == step)
  } by {
    scattering_undoes_itself(Size(group / run_size), @runs())
  }

  upcoming = run_size * scattered(step + 1, @runs())
  for offset in 0..run_size {
    @tags.prefetch(upcoming + offset)
    @entries.prefetch(upcoming + offset)
  }

  start = run_size * scattered(step, @runs())
  (start, min(start + run_size, @groups()))
}

pub fn Slots.each<Position: Number, E>(self, visit: fn(Position) fails E) fails E {
  // It visits each entry once, and no other slot.
  claim if succeeds {
    every slot: Slot { Slots.visit_slot(_, slot).calls.size == Int(@is_live(slot)) }
  }

  for step in 0..@runs() {
    invariant every slot: Slot {
      Slots.visit_slot(_, slot).calls.size == Int(@is_live(slot) and @is_walked(slot, step, 0))
    }

    (start, end) = @run_at(step)
    for group in start..end {
      invariant every slot: Slot {
        Slots.visit_slot(_, slot).calls.size
          == Int(@is_live(slot) and @is_walked(slot, step, group))
      }

      for lane in live_lanes(@tags[group]) {
        invariant every left in 0..group_size {
          if _rest.includes(left) { @tags[group][left] < deleted }
        }

        invariant every slot: Slot {
          is_done = if slot.group == group {
            not _rest.includes(slot.lane)
          } else {
            @is_walked(slot, step, group)
          }

          Slots.visit_slot(_, slot).calls.size == Int(@is_live(slot) and is_done)
        }

        @visit_slot(Slot { group, lane }, visit)
      }
    }
  }
}

inline fn Slots.visit_slot<Position: Number, E>(self, slot: Slot, visit: fn(Position) fails E)
    fails E {
  visit(@position(slot))
}

// Gives each entry a new position, or erases it.
pub fn Slots.remap(edit self, new_position: fn(Position) -> Position?) {
  claim @has_kept_sound(old self)
  claim every slot: Slot { @has_remapped(old self, slot, new_position) }

  for step in 0..@runs() {
    invariant @has_kept_sound(old self)
    invariant every slot: Slot {
      if @is_walked(slot, step, 0) {
        @has_remapped(old self, slot, new_position)
      } else {
        @has_left(old self, slot)
      }
    }

    (start, end) = @run_at(step)
    for group in start..end {
      invariant @has_kept_sound(old self)
      invariant every slot: Slot {
        if @is_walked(slot, step, group) {
          @has_remapped(old self, slot, new_position)
        } else {
          @has_left(old self, slot)
        }
      }

      @remap_group(group, new_position)
    }
  }
}

inline fn Slots.remap_group(edit self, group: Size, new_position: fn(Position) -> Position?) {
  require group < @groups()
  claim @has_kept_sound(old self)
  claim every slot: Slot {
    if slot.group == group {
      @has_remapped(old self, slot, new_position)
    } else {
      @has_left(old self, slot)
    }
  }

  for lane in live_lanes(@tags[group]) {
    invariant @has_kept_sound(old self)
    invariant every left in 0..group_size {
      if _rest.includes(left) { @tags[group][left] < deleted }
    }

    invariant every other: Slot {
      if other.group == group and not _rest.includes(other.lane) {
        @has_remapped(old self, other, new_position)
      } else {
        @has_left(old self, other)
      }
    }

    slot = Slot { group, lane }
    match new_position(@position(slot)) {
      some(position) => @set_position(slot, position)
      none => @erase(slot)
    }
  }
}
