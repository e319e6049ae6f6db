// Fills a large index exactly to its capacity, replaces every entry, and then moves them all. Last,
// it cleans and grows it with reads that fail.
import hashindex { HashIndex }
import splitmix { mix }
import ./helpers { BadRead, Disk, check, counts }

const count: u32 = 13 << 17

// Makes a call on a copy to count its reads, then with the last of them failing, and then in full.
fn fail_last_read(
  edit index: HashIndex<u32>,
  call: fn(edit HashIndex<u32>, edit Disk) fails BadRead,
) {
  var trial = copy index, disk = Disk {}
  call(edit trial, edit disk)
  reads = disk.asked.size
  check(0 < reads < count / 40, "few records are hashed")

  before = counts(index)
  disk = Disk { bad_read: reads - 1 }
  has_failed = {
    call(edit index, edit disk)
    false
  } catch BadRead {
    true
  }

  check(has_failed, "the last read fails the call")
  check(counts(index) == before, "the counts stay")
  check_positions(index, count)

  // It has no more reads than the trial took.
  disk = Disk { bad_read: reads }
  call(edit index, edit disk)
}

fn check_positions(index: HashIndex<u32>, end: u32) {
  for position in u32(0)..end {
    check(index.find(mix(count + position), at => at == position) == position, "each key is found")
  }
}

fn main() {
  var index = HashIndex<u32>.new(), rehashed = 0
  for key in u32(0)..count { index.insert_new(mix(key), key, at => mix(at)) }

  for gone in u32(0)..count {
    check(index.remove(mix(gone), at => at == gone) == gone, "each old key is removed")
    index.insert_new(mix(count + gone), count + gone, at => {
      rehashed += 1
      mix(at)
    })
  }

  check(index.size() == count and index.capacity() == count, "the table kept its size")
  check(0 < rehashed < 13 * Int(count), "cleaning cost under 13 hashes for each removal")
  for key in u32(0)..2 * count {
    is_found = index.find(mix(key), at => at == key) is not none
    check(is_found == (key >= count), "just the new keys are found")
  }

  index.remap(at => at - count)
  var visits = List.filled(count, 0)
  index.each(at => { visits[at] += 1 })
  check(visits.all(times => times == 1), "each position is visited once")
  check_positions(index, count)

  fail_last_read(edit index, (table, disk) => table.clean_up(at => disk.read(at, mix(count + at))))
  fail_last_read(
    edit index,
    (table, disk) => table.insert_new(mix(2 * count), count, at => disk.read(at, mix(count + at))),
  )
  check_positions(index, count + 1)

  Console.print("{count} replacements took {rehashed} hashes to clean up after")
}
