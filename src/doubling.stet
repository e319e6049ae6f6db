// Growing the table.

part of slots

// An entry that has to be placed again.
data Stray<Position: Number> { home: Size, turns: Turns, tag: u8, entry: Entry<Position> }

inline fn Stray.start(self) -> Probe { Probe { group: @home, stride: 0, turns: @turns } }

// The entries that splitting drops. Those whose clues don't tell their new homes have to be hashed.
data Leftovers<Position: Number> { strays: List<Stray<Position>>, to_hash: List<Entry<Position>> }

// Doubles the table where it is. Most entries are at home, and go to the same lane of one of its
// halves. The others are placed again afterward.
pub fn Slots.double<Position: Number, E>(edit self, hash_of: fn(Position) -> u64 fails E) fails E {
  claim if succeeds {
    @groups() == 2 * (old self).groups() and @live == old @live and @markers == 0
  } else {
    identical(self, old self)
  }

  claim if succeeds and (old self).is_sound() { @is_sound() and @only_full_groups_overflow() }
  claim if (old self).is_sound() and (old self).agrees_with(hash_of) { @has_same_entries(old self) }

  // Nothing changes until every record has been read. Reading them in their own order, and not the
  // table's, saves cache misses.
  var leftovers = @find_leftovers()
  leftovers.to_hash.sort_by(entry => entry.position)
  prove every entry in leftovers.to_hash { @count(:copy_of(entry)) > 0 }
  hashes = read_hashes(leftovers.to_hash, hash_of)
  prove if @agrees_with(hash_of) {
    every at, entry in leftovers.to_hash { hashes[at] == entry.hash }
  }

  @split_all()
  @place_strays(leftovers.strays)
  @place_hashed(leftovers.to_hash, hashes)
}

// Grows the table by any number of doublings, by hashing every record and filling a new table.
pub fn Slots.rebuild<Position: Number, E>(
  edit self,
  groups: Size,
  hash_of: fn(Position) -> u64 fails E,
) fails E {
  require groups.is_power_of_two(), groups > @groups()
  claim if succeeds {
    @groups() == groups and @live == old @live and @markers == 0
  } else {
    identical(self, old self)
  }

  claim if succeeds and (old self).is_sound() { @is_sound() and @only_full_groups_overflow() }
  claim if (old self).agrees_with(hash_of) { @has_same_entries(old self) }

  var entries = @live_entries()
  entries.sort_by(entry => entry.position)
  prove every entry in entries { @count(:copy_of(entry)) > 0 }
  hashes = read_hashes(entries, hash_of)
  prove if @agrees_with(hash_of) {
    every at, entry in entries { hashes[at] == entry.hash }
  }

  var larger = Slots<Position>.new(groups)
  larger.place_hashed(entries, hashes)
  larger.live = @live
  larger.history = @history
  self = larger
}

fn Slots.live_entries(self) -> List<Entry<Position>> {
  claim every kind: Kind<Position> { kind is :marker or count_among(result, kind) == @count(kind) }

  var entries = List<Entry<Position>>()
  entries.reserve_exact(@live)
  for group in reverse 0..@groups() {
    invariant every kind: Kind<Position> {
      kind is :marker or count_among(entries, kind) == count_from(@tags, @entries, group, kind)
    }

    proof live_lanes_have_every_entry(self, group)
    for lane in live_lanes(@tags[group]) {
      invariant every left in 0..group_size {
        if _rest.includes(left) { @tags[group][left] < deleted }
      }

      invariant every kind: Kind<Position> {
        kind is :marker
          or count_among(entries, kind) + @count_lanes(group, _rest, kind)
            == count_from(@tags, @entries, group, kind)
      }

      entries.push(@entries[group][lane])
      proof one_lane_fewer(self, group, lane)
    }
  }

  entries
}

fn Slots.find_leftovers(self) -> Leftovers<Position> {
  claim result.strays.all(stray => stray.home < 2 * @groups())
  claim every kind: Kind<Position> { result.count(kind) == @count_dropped(0, kind) }
  claim if @is_sound() { are_labeled(result.strays, 2 * @groups()) }

  var leftovers = Leftovers<Position> { strays: [], to_hash: [] }
  for group in reverse 0..@groups() { @set_aside(group, edit leftovers) }

  leftovers
}

fn read_hashes<Position: Number, E>(
  entries: [Entry<Position>],
  hash_of: fn(Position) -> u64 fails E,
) -> List<u64> fails E {
  claim if succeeds { result.size == entries.size }
  claim if succeeds {
    every at, entry in entries {
      if entry.agrees_with(hash_of) { result[at] == entry.hash }
    }
  }

  var hashes = List.filled(entries.size, u64(0))
  for at, entry in entries { hashes[at] = hash_of(entry.position) }

  hashes
}

fn Slots.split_all(edit self) {
  claim @groups() == 2 * (old self).groups() and @live == old @live and @markers == 0
  claim @has_no_overflows() and @count(:marker) == 0
  claim every kind: Kind<Position> {
    kind is :marker or @count(kind) + (old self).count_dropped(0, kind) == (old self).count(kind)
  }

  claim if (old self).is_sound() { @is_in_order() }

  groups = @groups()
  @add_groups()

  // Going backward, a group's halves only overwrite groups that have been split already.
  for group in reverse 0..groups {
    invariant every left in 0..group { @is_same_group(old self, left) }
    invariant every kind: Kind<Position> {
      count_from(@tags, @entries, 2 * group, kind) + (old self).count_dropped(group, kind)
        == if kind is :marker { 0 } else { count_from(old @tags, old @entries, group, kind) }
    }

    invariant if (old self).is_sound() {
      every done in 2 * group..2 * groups { @is_at_home(done) }
    }

    prove if (old self).is_sound() { @is_group_labeled(group, groups) }
    @split(group)
  }

  @markers = 0
  @overflows.fill(no_overflow)
  prove every group in 0..@groups() {
    if @is_at_home(group) {
      every lane in 0..group_size { @is_reachable(group, lane) }
    }
  } by {
    only_displaced_need_overflows(self, group)
  }
}

fn Slots.add_groups(edit self) {
  claim @groups() == 2 * (old self).groups() and @live == old @live
  claim every group in 0..(old self).groups() { @is_same_group(old self, group) }

  unused = Entry<Position>.new(0, 0)
  groups = doubled(@groups())
  extend_list(edit @tags, groups, empty_group)
  extend_list(edit @overflows, groups, no_overflow)
  extend_list(edit @clues, groups, [u8(0); group_size])
  extend_list(edit @entries, groups, [unused; group_size])
}

fn doubled(groups: Size) -> Int {
  require groups.is_power_of_two()
  claim result == 2 * groups and result.is_power_of_two()

  2 * groups
}

fn extend_list<T: Plain>(edit items: List<T>, size: Size, filler: T) {
  require size >= items.size, size.is_power_of_two()
  claim items.size == size and items.size.is_power_of_two()

  items.reserve_exact(size - items.size)
  items.grow_to(size, filler)
}

inline fn can_split(clue: Clue) -> Bool { has_turn(clue) & (not is_displaced(clue)) }

// Saves the entries that splitting this group will drop.
inline fn Slots.set_aside(self, group: Size, edit leftovers: Leftovers<Position>) {
  spec groups = @groups()

  require group < @groups()
  claim if (old leftovers).strays.all(stray => stray.home < 2 * groups) {
    leftovers.strays.all(stray => stray.home < 2 * groups)
  }

  claim every kind: Kind<Position> {
    leftovers.count(kind)
      == (old leftovers).count(kind) + @count_lanes(group, @dropped_lanes(group), kind)
  }

  claim if @is_group_labeled(group, groups) and are_labeled(old leftovers.strays, 2 * groups) {
    are_labeled(leftovers.strays, 2 * groups)
  }

  for lane in @dropped_lanes(group) {
    invariant every left in 0..group_size {
      if _rest.includes(left) { @tags[group][left] < deleted }
    }

    invariant every kind: Kind<Position> {
      leftovers.count(kind) + @count_lanes(group, _rest, kind)
        == (old leftovers).count(kind) + @count_lanes(group, @dropped_lanes(group), kind)
    }

    (tag, entry) = (@tags[group][lane], @entries[group][lane])
    match retrace_doubled(group, @clues[group][lane], @groups()) {
      some(home) => leftovers.strays.push(Stray { home: home.group, turns: home.turns, tag, entry })
      none => leftovers.to_hash.push(entry)
    }

    proof one_lane_fewer(self, group, lane)
  }
}

inline fn Slots.dropped_lanes(self, group: Size) -> Lanes {
  require group < @groups()
  claim every lane in 0..group_size {
    result.includes(lane) == (@tags[group][lane] < deleted and not can_split(@clues[group][lane]))
  }

  (tags, clues) = (@tags[group], @clues[group])
  lanes_where(at => (tags[at] < deleted) & (not can_split(clues[at])))
}

// Shares out a group's entries between its two halves, and drops those that can't be split.
inline fn Slots.split(edit self, group: Size) {
  require 2 * group + 1 < @groups()
  claim @groups() == (old self).groups() and @live == old @live
  claim every other in 0..@groups() { other / 2 == group or @is_same_group(old self, other) }
  claim every kind: Kind<Position> {
    count_from(@tags, @entries, 2 * group, kind)
        + (old self).count_lanes(group, (old self).dropped_lanes(group), kind)
      == count_from(old @tags, old @entries, 2 * group + 2, kind)
        + if kind is :marker {
          0
        } else {
          count_in((old @tags)[group], (old @entries)[group], kind)
        }
  } by {
    split_keeps_counts(old self, self, group, kind)
  }

  claim if (old self).is_group_labeled(group, @groups() / 2) and @groups() % 2 == 0 {
    @is_at_home(2 * group) and @is_at_home(2 * group + 1)
  } by {
    // The reason is the same for both halves.
    half_is_at_home(old self, self, group, 0, @groups() / 2)
    half_is_at_home(old self, self, group, 1, @groups() / 2)
  }

  (tags, clues, entries) = (@tags[group], @clues[group], @entries[group])
  var lower = empty_group, upper = empty_group, new_clues = clues
  for lane in 0..group_size {
    tag = if (tags[lane] < deleted) & can_split(clues[lane]) { tags[lane] } else { empty }
    lower[lane] = if goes_to_upper_half(clues[lane]) { empty } else { tag }
    upper[lane] = if goes_to_upper_half(clues[lane]) { tag } else { empty }
    new_clues[lane] = later_turns(clues[lane])
  }

  for half in 0..2 {
    @tags[2 * group + half] = if half == 0 { lower } else { upper }
    @clues[2 * group + half] = new_clues
    @entries[2 * group + half] = entries
  }
}

fn Slots.place_strays(edit self, strays: [Stray<Position>]) {
  claim @groups() == (old self).groups() and @live == old @live and @markers == old @markers
  claim if are_labeled(strays, @groups()) {
    @has_taken_in(old self, strays.size) and every entry: Entry<Position> {
      @count(:copy_of(entry))
        == (old self).count(:copy_of(entry)) + strays.count(stray => stray.entry == entry)
    }
  }

  for at, stray in reverse strays {
    invariant if are_labeled(strays, @groups()) {
      @has_taken_in(old self, strays.size - at) and every entry: Entry<Position> {
        @count(:copy_of(entry))
          == (old self).count(:copy_of(entry)) + strays[at..].count(done => done.entry == entry)
      }
    }

    var probe = stray.start()
    _ = @place(edit probe, stray.tag, stray.entry)
  }
}

fn Slots.place_hashed(edit self, entries: [Entry<Position>], hashes: [u64]) {
  spec is_agreed = every at, entry in entries { hashes[at] == entry.hash }

  require hashes.size == entries.size
  claim @groups() == (old self).groups() and @live == old @live and @markers == old @markers
  claim @has_taken_in(old self, entries.size)
  claim if is_agreed {
    every entry: Entry<Position> {
      @count(:copy_of(entry)) == (old self).count(:copy_of(entry)) + entries.count_of(entry)
    }
  }

  // Where each long path last had room.
  var stops = Map<u64, Probe>()
  for at, entry in entries {
    invariant @has_taken_in(old self, at)
    invariant every hash, stop in stops {
      stop.group < @groups()
        and stop.stride < @groups()
        and can_resume(@tags, @overflows, hash, stop)
    }

    invariant if is_agreed {
      every other: Entry<Position> {
        @count(:copy_of(other)) == (old self).count(:copy_of(other)) + entries[..at].count_of(other)
      }
    }

    spec before = self
    hash = hashes[at]
    var probe = stops.get(hash) else Probe(hash, @groups())
    _ = @place(edit probe, tag_of(hash), Entry(hash, entry.position))
    proof filling_keeps_stops(before, self)
    if probe.stride >= strides_worth_remembering { stops[hash] = probe }
  }
}
