// Clearing deletion markers, in place.

part of slots

// Gets rid of every deletion marker, and of the overflows of entries that have gone. Entries that
// are at home stay there, and the others are placed again, no further from home than they were.
pub fn Slots.clean<Position: Number, E>(edit self, hash_of: fn(Position) -> u64 fails E) fails E {
  claim never allocates
  claim @groups() == (old self).groups() and @live == old @live
  claim if succeeds { @markers == 0 } else { identical(self, old self) }
  claim if (old self).is_sound() { @is_sound() }
  claim if (old self).is_sound() and (old self).agrees_with(hash_of) { @has_same_entries(old self) }

  // No overflow is carried over, so there's none unless an entry had to be placed again.
  claim if succeeds { Slots.place_again called or @has_no_overflows() }

  @clear_markers()
  @overflows.fill(no_overflow)

  // Paths run forward, so in this order an entry's home has usually made all the room that it can.
  for group in 0..@groups() {
    invariant @has_cleaned(old self, group)
    invariant Slots.place_again called or @has_no_overflows()
    invariant if (old self).is_sound() and (old self).agrees_with(hash_of) {
      @has_same_entries(old self)
    }

    proof only_displaced_need_overflows(self, group)
    (tags, clues) = (@tags[group], @clues[group])
    for lane in lanes_where(at => (tags[at] < deleted) & is_displaced(clues[at])) {
      invariant @has_cleaned(old self, group)
      invariant if (old self).is_sound() {
        every at in 0..group_size {
          if _rest.includes(at) { @tags[group][at] < deleted } else { @is_reachable(group, at) }
        }
      }

      invariant if (old self).is_sound() and (old self).agrees_with(hash_of) {
        @has_same_entries(old self)
      }

      proof count_is_positive(self, :copy_of(@entries[group][lane]))
      @place_again(Slot { group, lane }, hash_of)
    }
  }
}

inline fn Slots.clear_markers(edit self) {
  claim identical(@clues, old @clues) and identical(@entries, old @entries)
  claim @live == old @live and @markers == 0
  claim every group in 0..@groups() { is_unmarked((old @tags)[group], @tags[group]) }
  claim every kind: Kind<Position> {
    @count(kind) == if kind is :marker { 0 } else { (old self).count(kind) }
  } by {
    unmarking_keeps_counts(old self, self, kind)
  }

  for group in 0..@groups() { unmark(edit @tags[group]) }

  @markers = 0
}

inline fn unmark(edit tags: Group) {
  claim is_unmarked(old tags, tags)

  for edit byte in tags {
    byte = if byte == deleted { empty } else { byte }
  }
}

// Takes an entry out, and puts it in the first free slot on its path.
inline fn Slots.place_again<Position: Number, E>(
  edit self,
  slot: Slot,
  hash_of: fn(Position) -> u64 fails E,
) fails E {
  spec was_labeled =
    (old self).byte(slot) < deleted and (old self).is_labeled(slot.group, slot.lane)
  spec moved = (old self).entry(slot)

  require slot.group < @groups()
  claim @groups() == (old self).groups() and @live == old @live and @markers == old @markers
  claim if succeeds and was_labeled { @has_placed_again(old self, slot) }
  claim if succeeds and was_labeled and moved.agrees_with(hash_of) { @has_same_entries(old self) }

  (tag, entry) = (@tags[slot.group][slot.lane], @entries[slot.group][slot.lane])
  @tags[slot.group][slot.lane] = empty
  proof one_slot_changes_counts(old self, self, slot)
  _ = match retrace(slot.group, @clues[slot.group][slot.lane], @groups()) {
    some(home) => @place(home, tag, entry)
    none => @place_by_hash(hash_of(entry.position), entry.position)
  }
}
