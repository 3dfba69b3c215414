// Finds names that a person would take for the same, so that one bin, train or delivery can't
// become two. The quick reader compares bins and shipments here, and deliveries in repeats.stet.
import parallel
import unicode
import sorted/numbers
import ./names
import ./places { Place, PlaceKind }
import ./visible { is_unseen }

// Two places look alike if they have the same Look.
pub data Look { kind: PlaceKind, form: Text }

// Sweepings have none, since nobody types their names and two may share one.
pub fn look_of(place: Place) -> Look? {
  if place.kind is :sweepings {
    none
  } else {
    Look { kind: place.kind, form: simplified(place.name) }
  }
}

// The plain rule. Two names have the same simplified form if they differ only in capitals, spaces,
// invisible characters and how their accents are typed.
pub fn simplified(name: Str) -> Text {
  if name.bytes.all(byte => byte is '!'..='~') { return name.lower_ascii() }

  // These go first, since one may stand between a letter and its accent.
  var seen = ""
  for c in name.chars {
    if not is_unseen(c) { seen.push_char(c) }
  }

  unicode.name_key(seen)
}

// Whether no two bins look alike, and no two shipments.
pub spec fn are_distinct(all: [Place]) -> Bool {
  every j in 0..all.size {
    every i in 0..j {
      if all[i].kind == all[j].kind and all[j].kind is not :sweepings {
        simplified(all[i].name) != simplified(all[j].name)
      }
    }
  }
}

pub fn has_alike_places(all: [Place]) -> Bool {
  claim result == not are_distinct(all)

  // A ledger may have a million names, and their hashes nearly always settle it.
  if not has_equal_hashes(parallel.filled_by(all.size, id => hash_of(all[id], id))) { return false }

  var seen = Set<Look>()
  for place in all {
    if look_of(place) is some(look) and not seen.add(look) { return true }
  }

  false
}

fn hash_of(place: Place, id: Size) -> u64 {
  look = look_of(place) else return u64(id)
  names.hash(look.form) ^ u64(Int(look.kind))
}

fn has_equal_hashes(take hashes: List<u64>) -> Bool {
  claim result == not (old hashes).all_distinct(hash => hash)

  numbers.sort_u64s(edit hashes)
  for at in 1..hashes.size {
    if hashes[at] == hashes[at - 1] { return true }
  }

  false
}
