// The definitions for the claims in walking.stet.

part of slots

// The step at which a walk over the table takes this group.
spec fn step_for(group: Size, start: Size, groups: Size) -> Int {
  opaque

  require start < groups
  claim 0 <= result < groups

  place = scattered(group, groups)
  if place >= start { place - start } else { place + groups - start }
}

// A walk that has come to this step has already been to the slot.
spec fn Slots.is_walked(self, slot: Slot, start: Size, step: Int) -> Bool {
  require start < @groups()

  step_for(slot.group, start, @groups()) < step
}

pub spec fn Slots.has_kept_sound(self, before: Slots<Position>) -> Bool {
  @groups() == before.groups()
    and @live <= before.live
    and @live + @markers <= before.live + before.markers
    and if before.is_sound() { @is_sound() }
}

spec fn Slots.has_left(self, before: Slots<Position>, slot: Slot) -> Bool {
  @is_live(slot) == before.is_live(slot)
    and if @is_live(slot) { @entry(slot) == before.entry(slot) }
}

pub spec fn Slots.has_remapped(
  self,
  before: Slots<Position>,
  slot: Slot,
  new_position: fn(Position) -> Position?,
) -> Bool {
  if before.is_live(slot) and new_position(before.entry(slot).position) is some(position) {
    @is_live(slot) and @entry(slot) == Entry(before.entry(slot).hash, position)
  } else {
    not @is_live(slot)
  }
}
