// What's true partway through a cleaning.

part of slots

spec fn Slots.is_far(self, group: Int, lane: Int) -> Bool {
  require 0 <= group < @groups(), 0 <= lane < group_size

  @tags[group][lane] < deleted and is_too_far(@clues[group][lane])
}

// An entry can only be out of reach if it hasn't moved, and the sweep has skipped it or has yet to
// come to its group.
spec fn Slots.has_swept(self, before: Slots<Position>, done: Int, skips_far: Bool) -> Bool {
  @groups() == before.groups()
    and @live == before.live
    and @markers == 0
    and if before.is_sound() {
      @count(:marker) == 0 and @count(:entry) == @live and every group in 0..@groups() {
        every lane in 0..group_size {
          @is_labeled(group, lane)
            and if skips_far and before.is_far(group, lane) {
              @is_same_at(before, group, lane)
            } else {
              @is_reachable(group, lane) or group >= done and @is_same_at(before, group, lane)
            }
        }
      }
    }
}

// The list has the far entries of the slots that are numbered below `end`, in order.
spec fn Slots.lists_far_entries(self, far: [FarEntry], end: Int) -> Bool {
  are_in_order(far)
    and (every entry in far {
      entry.number < min(end, group_size * @groups())
        and @is_far(entry.slot().group, entry.slot().lane)
    })
    and every group in 0..@groups() {
      every lane in 0..group_size {
        if group_size * group + lane < end and @is_far(group, lane) {
          is_listed(far, 0, group, lane)
        }
      }
    }
}

spec fn are_in_order(far: [FarEntry]) -> Bool {
  every later in 0..far.size {
    every earlier in 0..later { far[earlier].number < far[later].number }
  }
}

spec fn is_listed(far: [FarEntry], first: Int, group: Int, lane: Int) -> Bool {
  any at in max(first, 0)..far.size { far[at].number == group_size * group + lane }
}

// Each hash in the list is the one that its entry was added under.
spec fn Slots.has_hashes(self, far: [FarEntry]) -> Bool {
  every entry in far {
    @is_live(entry.slot()) and @entry(entry.slot()).hash == entry.hash
  }
}

// The table would be sound, but that the list's entries from `first` on may be out of reach.
spec fn Slots.awaits(self, far: [FarEntry], first: Int) -> Bool {
  @count(:marker) == 0
    and @count(:entry) == @live
    and are_in_order(far)
    and (every at in max(first, 0)..far.size { @is_live(far[at].slot()) })
    and every group in 0..@groups() {
      every lane in 0..group_size {
        @is_labeled(group, lane)
          and (@is_reachable(group, lane) or is_listed(far, first, group, lane))
      }
    }
}
