// Clearing deletion markers, in place.
//
// A cleaning clears the markers and the overflows, and then places each displaced entry again. A
// *near* entry's clue tells its home. A *far* one's doesn't, so its record has to be hashed, and it
// is *waiting* until it has been placed again. If a far entry's key turns out to be crowded, the
// key's other waiting entries are *gathered* at once.
//
// There are two routes, which get the far entries' hashes at different times. Each comes below in
// turn, and then the steps that they share.

part of slots

// Gets rid of every deletion marker, and of the overflows of entries that have gone. Entries that
// are at home stay there, and the others are placed again, no further from home than they were.
pub fn Slots.clean<Position: Number, E>(edit self, hash_of: fn(Position) -> u64 fails E) fails E {
  claim @groups() == (old self).groups() and @live == old @live
  claim if succeeds { @markers == 0 } else { identical(self, old self) }
  claim if (old self).is_sound() { @is_sound() }
  claim if (old self).is_sound() and (old self).agrees_with(hash_of) { @has_same_entries(old self) }

  // No overflow is carried over, so there's none unless an entry had to be placed again.
  claim if succeeds { Slots.place_again called or @has_no_overflows() }

  // `E is nothing` means that `hash_of` can't fail. That's settled as the caller is built, so such
  // a caller may claim that it never allocates.
  if E is nothing { @clean_while_hashing(hash_of) } else { @clean_after_hashing(hash_of) }
}

// The route for a `hash_of` that can't fail. It hashes each far entry as it comes to it, and so
// needs no memory. E is always nothing here, but the compiler still asks for it.
fn Slots.clean_while_hashing<Position: Number, E>(edit self, hash_of: fn(Position) -> u64 fails E)
    fails E {
  spec was_sound = (old self).is_sound()
  spec is_right = was_sound and (old self).agrees_with(hash_of)

  claim never allocates
  claim succeeds and @groups() == (old self).groups() and @live == old @live and @markers == 0
  claim if was_sound { @is_sound() }
  claim if is_right { @has_same_entries(old self) }
  claim Slots.place_again called or @has_no_overflows()

  @start_cleaning()
  spec start = self

  // Paths run forward, so in this order an entry's home has usually made all the room that it can.
  for group in 0..@groups() {
    invariant @groups() == (old self).groups() and @live == old @live and @markers == 0
    invariant Slots.place_again called or @has_no_overflows()
    invariant if was_sound { @has_placed_some_again(start) }
    invariant if was_sound {
      every done in 0..group {
        every at in 0..group_size { @is_reachable(done, at) }
      }
    }

    invariant if is_right { @has_same_entries(old self) }

    proof only_displaced_need_overflows(self, group)
    for lane in @displaced_lanes(group) {
      invariant @groups() == (old self).groups() and @live == old @live and @markers == 0
      invariant Slots.place_again called or @has_no_overflows()
      invariant if was_sound { @has_placed_some_again(start) }
      invariant if was_sound {
        every done in 0..group {
          every at in 0..group_size { @is_reachable(done, at) }
        }
      }

      invariant if was_sound {
        every at in 0..group_size { _rest.includes(at) or @is_reachable(group, at) }
      }

      invariant if is_right { @has_same_entries(old self) }

      slot = Slot { group, lane }
      if @is_waiting(slot) {
        proof waiting_entries_were_counted(start, self)
        prove if was_sound { (old self).count(:copy_of(@entry(slot))) > 0 }
        prove if was_sound { (old self).has_waiting_entries_of(self) }
        @place_key_by_hashing(slot, hash_of)
      } else {
        prove if was_sound { @is_labeled(group, lane) }
        @place_if_near(slot)
      }
    }
  }
}

// Places a waiting entry again, and gathers the rest of its key if that's crowded. The other route
// has the same loop. They could share it if `hash_of` were wrapped in a closure, but then nothing
// could be proved for a `hash_of` that may panic.
inline fn Slots.place_key_by_hashing<Position: Number, E>(
  edit self,
  slot: Slot,
  hash_of: fn(Position) -> u64 fails E,
) fails E {
  spec is_right = (old self).waiting_entries_agree(hash_of)

  require slot.group < @groups(), @is_waiting(slot)
  claim @groups() == (old self).groups() and @live == old @live and @markers == old @markers
  claim if succeeds { Slots.place_again called }
  claim if succeeds {
    @has_placed_some_again(old self) and @is_reachable(slot.group, slot.lane)
  }

  claim if succeeds and is_right { @has_same_entries(old self) }

  hash = hash_of(@position(slot))
  var gathering = @place_far(slot, hash) else return
  loop {
    invariant @groups() == (old self).groups() and @live == old @live and @markers == old @markers
    invariant gathering.fits(@groups())
    invariant @can_gather(gathering, hash)
    invariant @has_placed_some_again(old self) and @is_reachable(slot.group, slot.lane)
    invariant if is_right { @has_same_entries(old self) }
    decreases (@groups() - gathering.reader.stride, gathering.lanes.bits)

    other = @next_to_gather(edit gathering) else return
    prove (old self).is_waiting(other) and (old self).entry(other) == @entry(other)
    if hash_of(@position(other)) == hash { @gather(other, edit gathering) }
  }
}

// The route for a `hash_of` that can fail. It lists every far entry's hash before it changes
// anything, so that a failure leaves the table as it was.
fn Slots.clean_after_hashing<Position: Number, E>(edit self, hash_of: fn(Position) -> u64 fails E)
    fails E {
  claim @groups() == (old self).groups() and @live == old @live
  claim if succeeds { @markers == 0 } else { identical(self, old self) }
  claim if (old self).is_sound() { @is_sound() }
  claim if (old self).is_sound() and (old self).agrees_with(hash_of) { @has_same_entries(old self) }
  claim if succeeds { Slots.place_again called or @has_no_overflows() }

  far = @read_far_entries(hash_of)
  @start_cleaning()
  @place_near_entries()
  @place_far_entries(far)
}

// A far entry's slot, and its record's hash. Numbering the slots across
// the whole table keeps this to 16 bytes.
data FarEntry { number: Size, hash: u64 }

inline fn FarEntry.slot(self) -> Slot {
  Slot { group: @number / group_size, lane: @number % group_size }
}

fn Slots.read_far_entries<Position: Number, E>(
  self,
  hash_of: fn(Position) -> u64 fails E,
) -> List<FarEntry> fails E {
  claim if succeeds { result.all(entry => entry.slot().group < @groups()) }
  claim if succeeds { @lists_far_entries(result, group_size * @groups()) }
  claim if succeeds and @agrees_with(hash_of) { @has_hashes(result) }

  var far = List<FarEntry>(), count = 0
  for group in 0..@groups() { count += @far_lanes(group).size() }
  far.reserve_exact(count)

  for group in 0..@groups() {
    invariant far.all(entry => entry.slot().group < @groups())
    invariant @lists_far_entries(far, group_size * group)
    invariant if @agrees_with(hash_of) { @has_hashes(far) }

    for lane in @far_lanes(group) {
      invariant every left in 0..group_size {
        _rest.includes(left) == (left >= (_rest.lowest() else group_size) and @is_far(group, left))
      }

      invariant far.all(entry => entry.slot().group < @groups())
      invariant @lists_far_entries(far, group_size * group + (_rest.lowest() else group_size))
      invariant if @agrees_with(hash_of) { @has_hashes(far) }

      proof slot_is_counted(self, Slot { group, lane })
      hash = hash_of(@entries[group][lane].position)
      far.push(FarEntry { number: group * group_size + lane, hash })
    }
  }

  far
}

inline fn Slots.far_lanes(self, group: Size) -> Lanes {
  require group < @groups()
  claim every lane in 0..group_size { result.includes(lane) == @is_far(group, lane) }

  (tags, clues) = (@tags[group], @clues[group])
  lanes_where(at => (tags[at] < deleted) & is_too_far(clues[at]))
}

fn Slots.place_near_entries(edit self) {
  spec was_ready = (old self).is_ready_to_place()

  claim never allocates
  claim @groups() == (old self).groups() and @live == old @live and @markers == old @markers
  claim if was_ready { @has_placed_near(old self, @groups()) }
  claim Slots.place_again called or identical(self, old self)

  for group in 0..@groups() {
    invariant @groups() == (old self).groups() and @live == old @live and @markers == old @markers
    invariant Slots.place_again called or identical(self, old self)
    invariant if was_ready { @has_placed_near(old self, group) }

    proof only_displaced_need_overflows(self, group)
    for lane in @displaced_lanes(group) {
      invariant @groups() == (old self).groups() and @live == old @live and @markers == old @markers
      invariant Slots.place_again called or identical(self, old self)
      invariant if was_ready { @has_placed_near(old self, group) }
      invariant if was_ready {
        every at in 0..group_size {
          _rest.includes(at) or @is_reachable(group, at) or @clues[group][at] == waiting
        }
      }

      @place_if_near(Slot { group, lane })
    }
  }
}

fn Slots.place_far_entries(edit self, far: [FarEntry]) {
  spec was_ready = (old self).awaits(far, 0)

  require far.all(entry => entry.slot().group < @groups())
  claim never panics
  claim never allocates
  claim @groups() == (old self).groups() and @live == old @live and @markers == old @markers
  claim if was_ready {
    @is_in_order() and @count(:marker) == 0 and @count(:entry) == @live
  }

  claim if was_ready and (old self).has_waiting_hashes(far) { @has_same_entries(old self) }
  claim Slots.place_again called or identical(self, old self)

  for at, entry in far {
    invariant @groups() == (old self).groups() and @live == old @live and @markers == old @markers
    invariant Slots.place_again called or identical(self, old self)
    invariant if was_ready { @awaits(far, at) }
    invariant if was_ready and (old self).has_waiting_hashes(far) {
      @has_same_entries(old self) and @has_waiting_hashes(far)
    }

    if @is_waiting(entry.slot()) { @place_key_from_list(entry.slot(), entry.hash, far) }
  }
}

// Places a waiting entry again, and gathers the rest of its key if that's crowded.
inline fn Slots.place_key_from_list(edit self, slot: Slot, hash: u64, far: [FarEntry]) {
  spec is_right = (old self).entry(slot).hash == hash and (old self).has_waiting_hashes(far)

  require slot.group < @groups(), @is_waiting(slot)
  claim never panics
  claim @groups() == (old self).groups() and @live == old @live and @markers == old @markers
  claim Slots.place_again called
  claim @has_placed_some_again(old self) and @is_reachable(slot.group, slot.lane)
  claim if is_right { @has_same_entries(old self) }

  var gathering = @place_far(slot, hash) else return
  loop {
    invariant @groups() == (old self).groups() and @live == old @live and @markers == old @markers
    invariant gathering.fits(@groups())
    invariant @can_gather(gathering, hash)
    invariant @has_placed_some_again(old self) and @is_reachable(slot.group, slot.lane)
    invariant if is_right { @has_same_entries(old self) }
    decreases (@groups() - gathering.reader.stride, gathering.lanes.bits)

    other = @next_to_gather(edit gathering) else return
    if listed_hash(far, other) == hash { @gather(other, edit gathering) }
  }
}

// An entry stays in its slot while it waits, so the slot's number finds its hash.
fn listed_hash(far: [FarEntry], slot: Slot) -> u64? {
  claim if result is some(hash) {
    any entry in far { entry.slot() == slot and entry.hash == hash }
  }

  number = slot.group * group_size + slot.lane
  entry = try far.get(far.partition_point(other => other.number < number))
  if entry.number == number { entry.hash } else { none }
}

// The rest are the steps that both routes take.

// A search may miss any displaced entry from here on, until it has been placed again.
fn Slots.start_cleaning(edit self) {
  claim never panics
  claim never allocates
  claim @groups() == (old self).groups() and @live == old @live and @markers == 0
  claim @has_no_overflows() and @has_same_entries(old self) and identical(@entries, old @entries)
  claim every group in 0..@groups() {
    every lane in 0..group_size {
      (@tags[group][lane] < deleted and @clues[group][lane] == waiting)
        == (old self).is_far(group, lane)
    }
  }

  claim if (old self).is_sound() { @is_ready_to_place() }

  @set_far_entries_waiting()
  @clear_markers()
  @overflows.fill(no_overflow)
}

// Placing an entry again gives it a new clue, which ends its wait.
fn Slots.set_far_entries_waiting(edit self) {
  claim identical(@tags, old @tags) and identical(@entries, old @entries)
  claim @groups() == (old self).groups() and @live == old @live and @markers == old @markers
  claim every group in 0..@groups() { has_set_waiting((old @clues)[group], @clues[group]) }
  claim if (old self).is_sound() { @is_sound() }

  for group in 0..@groups() { set_waiting(edit @clues[group]) }

  proof waiting_keeps_order(old self, self)
}

inline fn set_waiting(edit clues: [Clue; group_size]) {
  claim has_set_waiting(old clues, clues)

  for edit clue in clues {
    clue = if is_too_far(clue) { waiting } else { clue }
  }
}

inline fn Slots.is_waiting(self, slot: Slot) -> Bool {
  require slot.group < @groups()

  @tags[slot.group][slot.lane] < deleted and @clues[slot.group][slot.lane] == waiting
}

inline fn Slots.clear_markers(edit self) {
  claim identical(@clues, old @clues) and identical(@entries, old @entries)
  claim @live == old @live and @markers == 0
  claim every group in 0..@groups() { has_cleared_markers((old @tags)[group], @tags[group]) }
  claim every kind: Kind<Position> {
    @count(kind) == if kind is :marker { 0 } else { (old self).count(kind) }
  } by {
    clearing_keeps_counts(old self, self, kind)
  }

  for group in 0..@groups() { clear_markers_in(edit @tags[group]) }

  @markers = 0
}

inline fn clear_markers_in(edit tags: Group) {
  claim has_cleared_markers(old tags, tags)

  for edit byte in tags {
    byte = if byte == deleted { empty } else { byte }
  }
}

inline fn Slots.displaced_lanes(self, group: Size) -> Lanes {
  require group < @groups()
  claim every lane in 0..group_size {
    result.includes(lane) == (@tags[group][lane] < deleted and is_displaced(@clues[group][lane]))
  }

  (tags, clues) = (@tags[group], @clues[group])
  lanes_where(at => (tags[at] < deleted) & is_displaced(clues[at]))
}

// Places the slot's entry again, unless it's far, or has gone because its key was gathered.
inline fn Slots.place_if_near(edit self, slot: Slot) {
  require slot.group < @groups()
  claim @groups() == (old self).groups() and @live == old @live and @markers == old @markers
  claim Slots.place_again called or identical(self, old self)
  claim if (old self).is_labeled(slot.group, slot.lane) {
    @has_placed_some_again(old self)
      and @has_same_entries(old self)
      and if (old self).is_far(slot.group, slot.lane) {
        identical(self, old self)
      } else {
        @is_reachable(slot.group, slot.lane)
      }
  }

  (tag, clue) = (@tags[slot.group][slot.lane], @clues[slot.group][slot.lane])
  if tag >= deleted { return }
  var probe = retrace(slot.group, clue, @groups()) else return
  proof clue_limits_strides(clue, slot.group, @entry(slot).hash, @groups())
  prove if @is_labeled(slot.group, slot.lane) { @can_move(slot, probe, tag, @entry(slot).hash) }
  @place_again(slot, edit probe, tag, @entries[slot.group][slot.lane])
}

// Places a waiting entry again. If its key is crowded, it returns a gathering for the rest of it.
inline fn Slots.place_far(edit self, slot: Slot, hash: u64) -> Gathering? {
  require slot.group < @groups(), @is_waiting(slot)
  claim never panics
  claim @groups() == (old self).groups() and @live == old @live and @markers == old @markers
  claim Slots.place_again called
  claim @has_placed_some_again(old self) and @is_reachable(slot.group, slot.lane)
  claim if (old self).entry(slot).hash == hash { @has_same_entries(old self) }
  claim if result is some(gathering) { gathering.fits(@groups()) }
  claim if result is some(gathering) { @can_gather(gathering, hash) }

  (tag, home) = (@tags[slot.group][slot.lane], Probe(hash, @groups()))
  var probe = copy home
  @place_again(slot, edit probe, tag_of(hash), Entry(hash, @position(slot)))

  // A hash with another tag is a wrong one, whose path could take a whole lap to reach the slot.
  if probe.stride < strides_worth_gathering or tag != tag_of(hash) { return none }
  lanes = @waiting_lanes(home.group, tag)
  Gathering { hash, reader: home, lanes, writer: home, halfway: slot.group, end: @groups() }
}

// One trip along a crowded key's path. Entries are taken from the reader's group, where `lanes` has
// those that are still to try, and the search for room resumes at the writer's.
//
// With the overflows cleared, nothing says where the key's entries end. So the reader goes twice as
// far as `halfway`, the group that the first of them came from, and `end` is set once it gets
// there. If there are more, the next trip is over twice as long, so the trips together take time in
// proportion to the path.
type Gathering { hash: u64, reader: Probe, lanes: Lanes, writer: Probe, halfway: Size, end: Size }

inline fn Gathering.fits(self, groups: Size) -> Bool {
  @end <= groups
    and @reader.group < groups
    and @reader.stride < groups
    and @writer.group < groups
    and @writer.stride < groups
}

// Returns the next waiting entry that has the key's tag, though it may have another hash.
inline fn Slots.next_to_gather(self, edit gathering: Gathering) -> Slot? {
  require gathering.fits(@groups())
  claim never panics
  claim gathering.fits(@groups()) and gathering.hash == old gathering.hash
  claim if result is some(slot) { slot.group == gathering.reader.group }
  claim result is none
    or gathering.reader.stride > old gathering.reader.stride
    or gathering.reader == old gathering.reader and gathering.lanes.bits < old gathering.lanes.bits
  claim if @can_gather(old gathering, gathering.hash) {
    @can_gather(gathering, gathering.hash) and if result is some(slot) { @is_next(slot, gathering) }
  }

  loop {
    invariant gathering.fits(@groups()) and gathering.hash == old gathering.hash
    invariant gathering.reader.stride > old gathering.reader.stride
      or gathering.reader == old gathering.reader
        and gathering.lanes.bits <= old gathering.lanes.bits
    invariant if @can_gather(old gathering, gathering.hash) {
      @can_gather(gathering, gathering.hash)
    }

    decreases @groups() - gathering.reader.stride

    reader = gathering.reader
    if gathering.lanes.next() is some(lane) { return Slot { group: reader.group, lane } }
    if reader.group == gathering.halfway { gathering.end = min(2 * reader.stride, gathering.end) }
    if reader.stride + 1 >= gathering.end { return none }
    gathering.reader.advance(@groups())
    gathering.lanes = @waiting_lanes(gathering.reader.group, tag_of(gathering.hash))
  }
}

inline fn Slots.waiting_lanes(self, group: Size, tag: u8) -> Lanes {
  require group < @groups()
  claim every lane in 0..group_size {
    result.includes(lane) == (@tags[group][lane] == tag and @clues[group][lane] == waiting)
  }

  (tags, clues) = (@tags[group], @clues[group])
  lanes_where(at => (tags[at] == tag) & (clues[at] == waiting))
}

// Places the entry that `next_to_gather` has just returned, which has to have the key's hash.
inline fn Slots.gather(edit self, slot: Slot, edit gathering: Gathering) {
  require gathering.fits(@groups()), slot.group == gathering.reader.group
  proved require @can_gather(gathering, gathering.hash) and @is_next(slot, gathering)
  claim never panics
  claim @groups() == (old self).groups() and @live == old @live and @markers == old @markers
  claim gathering.fits(@groups()) and gathering.hash == old gathering.hash
  claim gathering.reader == old gathering.reader and gathering.lanes == old gathering.lanes
  claim @can_gather(gathering, gathering.hash) and @has_placed_some_again(old self)
  claim if (old self).entry(slot).hash == gathering.hash { @has_same_entries(old self) }

  hash = gathering.hash
  proof writer_can_move(self, slot, gathering)
  @place_again(slot, edit gathering.writer, tag_of(hash), Entry(hash, @position(slot)))
}

// Takes the slot's entry out, and puts this one in the first free slot from the probe on. That's no
// further along the path than the slot was.
inline fn Slots.place_again(
  edit self,
  slot: Slot,
  edit probe: Probe,
  tag: u8,
  entry: Entry<Position>,
) {
  spec limit = strides_to(entry.hash, slot.group, (old self).groups())
  spec can_move = (old self).can_move(slot, old probe, tag, entry.hash)

  require slot.group < @groups(), probe.group < @groups(), probe.stride < @groups()
  claim @groups() == (old self).groups() and @live == old @live and @markers == old @markers
  claim probe.group < @groups() and probe.stride < @groups() and probe.turns == old probe.turns
  claim if can_move { @has_placed_again(old self, slot) }
  claim if can_move {
    can_resume(@tags, @overflows, entry.hash, probe) and probe.stride <= limit
  }

  claim if can_move and (probe.has_all_turns() or limit < max_strides) {
    @has_placed_some_again(old self)
  }

  claim if can_move and entry == (old self).entry(slot) { @has_same_entries(old self) }

  @tags[slot.group][slot.lane] = empty
  proof one_slot_changes_counts(old self, self, slot)
  proof removal_leaves_room(old self, self, slot, probe, tag, entry.hash)
  _ = @place(edit probe, tag, entry)
}
