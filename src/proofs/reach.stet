// Lemmas about how far a search goes.

part of slots

proof fn gains_keep_reach(before: [Overflow], after: [Overflow]) {
  require only_gained(before, after)
  claim every hash: u64 {
    every group in 0..before.size {
      if reaches(before, hash, group) { reaches(after, hash, group) }
    }
  }
}

proof fn search_starts_at_home(overflows: [Overflow], hash: u64) {
  spec home = group_at(hash, 0, overflows.size)

  require overflows.size > 0

  claim reaches(overflows, hash, home)
  claim every group in 0..overflows.size {
    if reaches(overflows, hash, group) { group == home or overflows[home].has(tag_of(hash)) }
  }
}
