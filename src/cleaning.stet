// Clearing deletion markers, in place.

part of slots

// An entry that's too far from home to retrace, and its record's hash. Numbering the slots across
// the whole table keeps this to 16 bytes.
data FarEntry { number: Size, hash: u64 }

inline fn FarEntry.slot(self) -> Slot {
  Slot { group: @number / group_size, lane: @number % group_size }
}

// Gets rid of every deletion marker, and of the overflows of entries that have gone. Entries that
// are at home stay there, and the others are placed again, no further from home than they were.
pub fn Slots.clean<Position: Number, E>(edit self, hash_of: fn(Position) -> u64 fails E) fails E {
  claim @groups() == (old self).groups() and @live == old @live
  claim if succeeds { @markers == 0 } else { identical(self, old self) }
  claim if (old self).is_sound() { @is_sound() }
  claim if (old self).is_sound() and (old self).agrees_with(hash_of) { @has_same_entries(old self) }

  // No overflow is carried over, so there's none unless an entry had to be placed again.
  claim if succeeds { Slots.place_again called or @has_no_overflows() }

  // If a read can fail, they all come before the first change. This is settled as the caller is
  // built, so one whose `hash_of` can't fail may claim that it never allocates.
  if E is nothing {
    @sweep(hash_of, skips_far: false)
  } else {
    far = @read_far_entries(hash_of)
    @sweep(hash_of, skips_far: true)
    @place_far_entries(far)
  }
}

fn Slots.read_far_entries<Position: Number, E>(
  self,
  hash_of: fn(Position) -> u64 fails E,
) -> List<FarEntry> fails E {
  claim if succeeds { result.all(entry => entry.slot().group < @groups()) }
  claim if succeeds { @lists_far_entries(result, group_size * @groups()) }
  claim if succeeds and @agrees_with(hash_of) { @has_hashes(result) }

  var far = List<FarEntry>(), count = 0
  for group in 0..@groups() { count += @far_lanes(group).size() }
  far.reserve_exact(count)

  for group in 0..@groups() {
    invariant @lists_far_entries(far, group_size * group)
    invariant if @agrees_with(hash_of) { @has_hashes(far) }

    for lane in @far_lanes(group) {
      invariant every left in 0..group_size {
        _rest.includes(left) == (left >= (_rest.lowest() else group_size) and @is_far(group, left))
      }

      invariant @lists_far_entries(far, group_size * group + (_rest.lowest() else group_size))
      invariant if @agrees_with(hash_of) { @has_hashes(far) }

      proof slot_is_counted(self, Slot { group, lane })
      hash = hash_of(@entries[group][lane].position)
      far.push(FarEntry { number: group * group_size + lane, hash })
    }
  }

  far
}

inline fn Slots.far_lanes(self, group: Size) -> Lanes {
  require group < @groups()
  claim every lane in 0..group_size { result.includes(lane) == @is_far(group, lane) }

  (tags, clues) = (@tags[group], @clues[group])
  lanes_where(at => (tags[at] < deleted) & is_too_far(clues[at]))
}

// Clears the markers and the overflows, and places each displaced entry again. If it skips the far
// ones, it hashes nothing, and a search may miss them until they've been placed too.
fn Slots.sweep<Position: Number, E>(
  edit self,
  hash_of: fn(Position) -> u64 fails E,
  skips_far: Bool,
) fails E {
  claim never allocates
  claim if skips_far { succeeds }
  claim if succeeds { @has_swept(old self, @groups(), skips_far) }
  claim if succeeds and (old self).is_sound() and (old self).agrees_with(hash_of) {
    @has_same_entries(old self)
  }

  claim if succeeds { Slots.place_again called or @has_no_overflows() }

  @clear_markers()
  @overflows.fill(no_overflow)

  // Paths run forward, so in this order an entry's home has usually made all the room that it can.
  for group in 0..@groups() {
    invariant @has_swept(old self, group, skips_far)
    invariant Slots.place_again called or @has_no_overflows()
    invariant if (old self).is_sound() and (old self).agrees_with(hash_of) {
      @has_same_entries(old self)
    }

    proof only_displaced_need_overflows(self, group)
    (tags, clues) = (@tags[group], @clues[group])
    for lane in lanes_where(at => (tags[at] < deleted) & is_displaced(clues[at])) {
      invariant @has_swept(old self, group, skips_far)
      invariant Slots.place_again called or @has_no_overflows()
      invariant if (old self).is_sound() {
        every at in 0..group_size {
          if _rest.includes(at) {
            @tags[group][at] < deleted
          } else {
            @is_reachable(group, at) or skips_far and (old self).is_far(group, at)
          }
        }
      }

      invariant if (old self).is_sound() and (old self).agrees_with(hash_of) {
        @has_same_entries(old self)
      }

      if skips_far and is_too_far(@clues[group][lane]) { continue }
      proof count_is_positive(self, :copy_of(@entries[group][lane]))
      @place_again(Slot { group, lane }, hash_of)
    }
  }
}

fn Slots.place_far_entries(edit self, far: [FarEntry]) {
  spec was_swept = (old self).awaits(far, 0)

  require far.all(entry => entry.slot().group < @groups())
  claim never allocates
  claim @groups() == (old self).groups() and @live == old @live and @markers == old @markers
  claim if was_swept {
    @is_in_order() and @count(:marker) == 0 and @count(:entry) == @live
  }

  claim if was_swept and (old self).has_hashes(far) { @has_same_entries(old self) }
  claim Slots.place_again called or identical(self, old self)

  for at, entry in far {
    invariant @groups() == (old self).groups() and @live == old @live and @markers == old @markers
    invariant Slots.place_again called or identical(self, old self)
    invariant if was_swept { @awaits(far, at) }
    invariant if was_swept and (old self).has_hashes(far) {
      @has_same_entries(old self)
        and every later in at..far.size { @entry(far[later].slot()).hash == far[later].hash }
    }

    @place_again(entry.slot(), _ => entry.hash)
  }
}

inline fn Slots.clear_markers(edit self) {
  claim identical(@clues, old @clues) and identical(@entries, old @entries)
  claim @live == old @live and @markers == 0
  claim every group in 0..@groups() { is_unmarked((old @tags)[group], @tags[group]) }
  claim every kind: Kind<Position> {
    @count(kind) == if kind is :marker { 0 } else { (old self).count(kind) }
  } by {
    unmarking_keeps_counts(old self, self, kind)
  }

  for group in 0..@groups() { unmark(edit @tags[group]) }

  @markers = 0
}

inline fn unmark(edit tags: Group) {
  claim is_unmarked(old tags, tags)

  for edit byte in tags {
    byte = if byte == deleted { empty } else { byte }
  }
}

// Takes an entry out, and puts it in the first free slot on its path.
inline fn Slots.place_again<Position: Number, E>(
  edit self,
  slot: Slot,
  hash_of: fn(Position) -> u64 fails E,
) fails E {
  spec was_labeled =
    (old self).byte(slot) < deleted and (old self).is_labeled(slot.group, slot.lane)
  spec moved = (old self).entry(slot)

  require slot.group < @groups()
  claim @groups() == (old self).groups() and @live == old @live and @markers == old @markers
  claim if not is_too_far((old @clues)[slot.group][slot.lane]) { succeeds }
  claim if succeeds and was_labeled { @has_placed_again(old self, slot) }
  claim if succeeds and was_labeled and moved.agrees_with(hash_of) { @has_same_entries(old self) }

  (tag, entry) = (@tags[slot.group][slot.lane], @entries[slot.group][slot.lane])
  @tags[slot.group][slot.lane] = empty
  proof one_slot_changes_counts(old self, self, slot)
  _ = match retrace(slot.group, @clues[slot.group][slot.lane], @groups()) {
    some(home) => @place(home, tag, entry)
    none => @place_by_hash(hash_of(entry.position), entry.position)
  }
}
