// Clearing deletion markers, in place.

part of slots

// An entry that's too far from home to retrace, and its record's hash. Numbering the slots across
// the whole table keeps this to 16 bytes.
data FarEntry { number: Size, hash: u64 }

inline fn FarEntry.slot(self) -> Slot {
  Slot { group: @number / group_size, lane: @number % group_size }
}

// Gets rid of every deletion marker, and of the overflows of entries that have gone. Entries that
// are at home stay there, and the others are placed again, no further from home than they were.
pub fn Slots.clean<Position: Number, E>(edit self, hash_of: fn(Position) -> u64 fails E) fails E {
  claim @groups() == (old self).groups() and @live == old @live
  claim if succeeds { @markers == 0 } else { identical(self, old self) }
  claim if (old self).is_sound() { @is_sound() }
  claim if (old self).is_sound() and (old self).agrees_with(hash_of) { @has_same_entries(old self) }

  // No overflow is carried over, so there's none unless an entry had to be placed again.
  claim if succeeds { Slots.place_again called or @has_no_overflows() }

  // If a read can fail, they all come before the first change. This is settled as the caller is
  // built, so one whose `hash_of` can't fail may claim that it never allocates.
  if E is nothing {
    @mark_far_entries()
    @sweep(hash_of)
  } else {
    far = @read_far_entries(hash_of)
    @mark_far_entries()
    @sweep(hash_of)
    @place_far_entries(far)
  }
}

fn Slots.read_far_entries<Position: Number, E>(
  self,
  hash_of: fn(Position) -> u64 fails E,
) -> List<FarEntry> fails E {
  claim if succeeds { result.all(entry => entry.slot().group < @groups()) }
  claim if succeeds { @lists_far_entries(result, group_size * @groups()) }
  claim if succeeds and @agrees_with(hash_of) { @has_hashes(result) }

  var far = List<FarEntry>(), count = 0
  for group in 0..@groups() { count += @far_lanes(group).size() }
  far.reserve_exact(count)

  for group in 0..@groups() {
    invariant far.all(entry => entry.slot().group < @groups())
    invariant @lists_far_entries(far, group_size * group)
    invariant if @agrees_with(hash_of) { @has_hashes(far) }

    for lane in @far_lanes(group) {
      invariant every left in 0..group_size {
        _rest.includes(left) == (left >= (_rest.lowest() else group_size) and @is_far(group, left))
      }

      invariant far.all(entry => entry.slot().group < @groups())
      invariant @lists_far_entries(far, group_size * group + (_rest.lowest() else group_size))
      invariant if @agrees_with(hash_of) { @has_hashes(far) }

      proof slot_is_counted(self, Slot { group, lane })
      hash = hash_of(@entries[group][lane].position)
      far.push(FarEntry { number: group * group_size + lane, hash })
    }
  }

  far
}

inline fn Slots.far_lanes(self, group: Size) -> Lanes {
  require group < @groups()
  claim every lane in 0..group_size { result.includes(lane) == @is_far(group, lane) }

  (tags, clues) = (@tags[group], @clues[group])
  lanes_where(at => (tags[at] < deleted) & is_too_far(clues[at]))
}

// Marks every far entry as waiting. Placing one again gives it a new clue, which ends its wait.
fn Slots.mark_far_entries(edit self) {
  claim never allocates
  claim identical(@tags, old @tags) and identical(@entries, old @entries)
  claim @groups() == (old self).groups() and @live == old @live and @markers == old @markers
  claim every group in 0..@groups() { is_marked((old @clues)[group], @clues[group]) }
  claim if (old self).is_sound() { @is_ready_to_sweep() }

  for group in 0..@groups() { mark_far(edit @clues[group]) }

  proof marking_keeps_order(old self, self)
}

inline fn mark_far(edit clues: [Clue; group_size]) {
  claim is_marked(old clues, clues)

  for edit clue in clues {
    clue = if is_too_far(clue) { waiting } else { clue }
  }
}

inline fn Slots.is_waiting(self, slot: Slot) -> Bool {
  require slot.group < @groups()

  @tags[slot.group][slot.lane] < deleted and @clues[slot.group][slot.lane] == waiting
}

// Clears the markers and the overflows, and places each displaced entry again. If `hash_of` can
// fail, it skips the far ones and hashes nothing, and a search may miss them until they've been
// placed too.
fn Slots.sweep<Position: Number, E>(edit self, hash_of: fn(Position) -> u64 fails E) fails E {
  spec skips_far = not (E is nothing)
  spec was_ready = (old self).is_ready_to_sweep()

  claim never allocates
  claim succeeds and @groups() == (old self).groups()
  claim @has_swept(old self, @groups(), skips_far)
  claim if was_ready and (old self).agrees_with(hash_of) { @has_same_entries(old self) }
  claim Slots.place_again called or @has_no_overflows()

  @clear_markers()
  @overflows.fill(no_overflow)

  // Paths run forward, so in this order an entry's home has usually made all the room that it can.
  for group in 0..@groups() {
    invariant @has_swept(old self, group, skips_far)
    invariant Slots.place_again called or @has_no_overflows()
    invariant if was_ready and (old self).agrees_with(hash_of) { @has_same_entries(old self) }

    proof only_displaced_need_overflows(self, group)
    (tags, clues) = (@tags[group], @clues[group])
    for lane in lanes_where(at => (tags[at] < deleted) & is_displaced(clues[at])) {
      invariant @has_swept(old self, group, skips_far)
      invariant Slots.place_again called or @has_no_overflows()
      invariant if was_ready {
        every at in 0..group_size {
          _rest.includes(at)
            or @is_reachable(group, at)
            or skips_far and (old self).is_far(group, at)
        }
      }

      invariant if was_ready and (old self).agrees_with(hash_of) { @has_same_entries(old self) }

      // An entry may have left with the rest of its key, since the loop began.
      (slot, tag) = (Slot { group, lane }, @tags[group][lane])
      if tag >= deleted { continue }
      if retrace(group, @clues[group][lane], @groups()) is some(home) {
        var probe = copy home
        proof home_can_move(self, slot, probe, @entry(slot).hash)
        proof clue_limits_strides(@clues[group][lane], group, @entry(slot).hash, @groups())
        @place_again(slot, edit probe, tag, @entries[group][lane])
      } else if E is nothing {
        if not @is_waiting(slot) { continue }
        proof waiting_entries_are_unmoved(old self, self, group, skips_far)
        proof every_slot_agrees(old self, self, hash_of)
        @place_far(slot, hash_of, _ => true)
      }
    }
  }
}

fn Slots.place_far_entries(edit self, far: [FarEntry]) {
  spec was_swept = (old self).awaits(far, 0)

  require far.all(entry => entry.slot().group < @groups())
  claim never allocates
  claim @groups() == (old self).groups() and @live == old @live and @markers == old @markers
  claim if was_swept {
    @is_in_order() and @count(:marker) == 0 and @count(:entry) == @live
  }

  claim if was_swept and (old self).has_waiting_hashes(far) { @has_same_entries(old self) }
  claim Slots.place_again called or identical(self, old self)

  for at, entry in far {
    invariant @groups() == (old self).groups() and @live == old @live and @markers == old @markers
    invariant Slots.place_again called or identical(self, old self)
    invariant if was_swept { @awaits(far, at) }
    invariant if was_swept and (old self).has_waiting_hashes(far) {
      @has_same_entries(old self) and @has_waiting_hashes(far)
    }

    if @is_waiting(entry.slot()) {
      @place_far(entry.slot(), _ => entry.hash, slot => listed_hash(far, slot) == entry.hash)
    }
  }
}

// An entry stays in its slot while it waits, so the slot's number finds its hash.
fn listed_hash(far: [FarEntry], slot: Slot) -> u64? {
  claim if result is some(hash) {
    any entry in far { entry.slot() == slot and entry.hash == hash }
  }

  number = slot.group * group_size + slot.lane
  entry = try far.get(far.partition_point(other => other.number < number))
  if entry.number == number { entry.hash } else { none }
}

// Places a waiting entry again. If its key is crowded, the key's other entries follow it in one
// trip along its path, since the time would go up with the square of their number if they all
// started from home. `hash_of` is only asked about this entry, and the other waiting ones that
// `can_hash` accepts.
inline fn Slots.place_far<Position: Number, E>(
  edit self,
  slot: Slot,
  hash_of: fn(Position) -> u64 fails E,
  can_hash: fn(Slot) -> Bool,
) fails E {
  spec is_right = (old self).entry(slot).agrees_with(hash_of)
    and (old self).waiting_entries_agree(hash_of, can_hash)

  require slot.group < @groups(), @is_waiting(slot)
  claim @groups() == (old self).groups() and @live == old @live and @markers == old @markers
  claim if succeeds { Slots.place_again called }
  claim if succeeds {
    @has_placed_waiting(old self) and @is_reachable(slot.group, slot.lane)
  }

  claim if succeeds and is_right { @has_same_entries(old self) }

  (tag, hash) = (@tags[slot.group][slot.lane], hash_of(@position(slot)))
  var probe = Probe(hash, @groups())
  proof home_can_move(self, slot, probe, hash)
  @place_again(slot, edit probe, tag_of(hash), Entry(hash, @position(slot)))

  // A hash with another tag is a wrong one, whose path could take a whole lap to reach the slot.
  if probe.stride < strides_worth_gathering or tag != tag_of(hash) { return }

  // The entries are taken from the reader's group, and the search for room resumes at the writer's.
  // With the overflows cleared, nothing says where they end, so the trip goes twice as far as this
  // one was. If there are more, the next trip is over twice as long, so the trips together take
  // time in proportion to the path.
  var reader = Probe(hash, @groups()), writer = copy reader, end = @groups()
  while reader.stride < end {
    invariant end <= @groups() and reader.group < @groups()
    invariant reader.is_on_path(hash, @groups())
    invariant @groups() == (old self).groups() and @live == old @live and @markers == old @markers
    invariant writer.group < @groups() and writer.stride < @groups()
    invariant @can_write(hash, writer) and writer.stride <= reader.stride
    invariant @has_placed_waiting(old self) and @is_reachable(slot.group, slot.lane)
    invariant if is_right { @has_same_entries(old self) }
    decreases @groups() - reader.stride

    if reader.group == slot.group { end = min(2 * reader.stride, end) }
    for lane in lanes_with(@tags[reader.group], tag_of(hash)) {
      invariant @groups() == (old self).groups() and @live == old @live and @markers == old @markers
      invariant writer.group < @groups() and writer.stride < @groups()
      invariant @can_write(hash, writer) and writer.stride <= reader.stride
      invariant @has_placed_waiting(old self) and @is_reachable(slot.group, slot.lane)
      invariant if is_right { @has_same_entries(old self) }

      other = Slot { group: reader.group, lane }
      proof waiting_entry_was_counted(old self, self, other)
      if @is_waiting(other) and can_hash(other) and hash_of(@position(other)) == hash {
        proof writer_can_move(self, other, reader, writer, hash)
        @place_again(other, edit writer, tag_of(hash), Entry(hash, @position(other)))
      }
    }

    reader.advance(@groups())
  }
}

inline fn Slots.clear_markers(edit self) {
  claim identical(@clues, old @clues) and identical(@entries, old @entries)
  claim @live == old @live and @markers == 0
  claim every group in 0..@groups() { is_unmarked((old @tags)[group], @tags[group]) }
  claim every kind: Kind<Position> {
    @count(kind) == if kind is :marker { 0 } else { (old self).count(kind) }
  } by {
    unmarking_keeps_counts(old self, self, kind)
  }

  for group in 0..@groups() { unmark(edit @tags[group]) }

  @markers = 0
}

inline fn unmark(edit tags: Group) {
  claim is_unmarked(old tags, tags)

  for edit byte in tags {
    byte = if byte == deleted { empty } else { byte }
  }
}

// Takes the slot's entry out, and puts this one in the first free slot from the probe on. That's no
// further along the path than the slot was.
inline fn Slots.place_again(
  edit self,
  slot: Slot,
  edit probe: Probe,
  tag: u8,
  entry: Entry<Position>,
) {
  spec limit = strides_to(entry.hash, slot.group, (old self).groups())
  spec can_move = (old self).can_move(slot, old probe, tag, entry.hash)

  require slot.group < @groups(), probe.group < @groups(), probe.stride < @groups()
  claim @groups() == (old self).groups() and @live == old @live and @markers == old @markers
  claim probe.group < @groups() and probe.stride < @groups() and probe.turns == old probe.turns
  claim if can_move { @has_placed_again(old self, slot) }
  claim if can_move {
    can_resume(@tags, @overflows, entry.hash, probe) and probe.stride <= limit
  }

  claim if can_move and (probe.has_all_turns() or limit < max_strides) {
    @has_placed_waiting(old self)
  }

  claim if can_move and entry == (old self).entry(slot) { @has_same_entries(old self) }

  @tags[slot.group][slot.lane] = empty
  proof one_slot_changes_counts(old self, self, slot)
  proof removal_leaves_room(old self, self, slot, probe, tag, entry.hash)
  _ = @place(edit probe, tag, entry)
}
