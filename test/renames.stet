// Renames every record of a full index ten times over, beside an index that's given a removal and
// then an addition for each.
import hashindex { HashIndex }
import xxh { xxh64 }
import ./helpers { check, counts, draft_name }

const count: u32 = 106_496
const rounds = 10

fn check_names(index: HashIndex<u32>, names: [Text]) {
  for position in u32(0)..count {
    for round in 0..=rounds {
      name = draft_name(position, round)
      found = index.find(xxh64(name), at => names[at] == name)
      check(found == if round == rounds { position } else { none }, "just the last name is found")
    }
  }
}

fn main() {
  var names = List.filled_by(count, at => draft_name(u32(at), 0)), index = HashIndex<u32>.new()
  for position, name in names {
    index.insert_new(xxh64(name), u32(position), at => xxh64(names[at]))
  }

  var plain = copy index, cleanings = 0
  for round in 1..=rounds {
    for position in u32(0)..count {
      (old_hash, markers) = (xxh64(names[position]), index.deletion_markers())
      names[position] = draft_name(position, round)
      new_hash = xxh64(names[position])
      index.change_key(position, old_hash, new_hash, at => {
        check(at != position, "the record that's renamed isn't hashed")
        xxh64(names[at])
      })

      check(plain.remove(old_hash, at => at == position) == position, "each old name is removed")
      plain.insert_new(new_hash, position, at => xxh64(names[at]))
      check(counts(index) == counts(plain), "both have the same size, capacity and markers")
      if index.deletion_markers() < markers - 1 { cleanings += 1 }
    }
  }

  check(index.size() == count and index.capacity() == count, "the table kept its size")
  check(cleanings > 0, "the table cleaned itself")
  check_names(index, names)
  check_names(plain, names)
  Console.print("{rounds * count} renames set off {cleanings} cleanings")
}
