// Which areas each change belongs to. That's settled as it arrives, and saved as its place.
part of journal

import ../households { is_in_area }

// The households whose areas a change belongs to. `left` is the one that a split or a merge takes
// people from. An entry can't hold this, since it's hashed into marks and is never rewritten.
pub data Place { home: HouseholdId? = none, left: HouseholdId? = none }

// `home_of` says where a person lived when this change arrived.
pub fn Entry.place(self, home_of: fn(PersonId) -> HouseholdId?) -> Place {
  match @change {
    :roster(roster) => Place { home: roster.household }
    :split(split) => Place { home: split.into, left: split.from }
    :answer(Edit { form, .. }) | :resolve(Resolution { form, .. }) => match ids.subject(form) {
      :household(id) => Place { home: id }
      :person(id) => Place { home: home_of(@merged_into else id) }
    }
    :merge(_) => match @outcome {
      :merged(merged) => Place { home: home_of(merged.kept), left: merged.left }
      else => Place {}
    }
  }
}

pub spec fn Journal.place(self, version: Version) -> Place? { @places.row(version) }

// Whether the change with that version belongs to the area of `prefix`.
pub spec fn Journal.has_in_area(self, prefix: HouseholdId, version: Version) -> Bool {
  version <= @version()
    and @place(version) is some(place)
    and ((place.home is some(home) and is_in_area(home, prefix))
      or (place.left is some(left) and is_in_area(left, prefix)))
}

// The first `limit` versions after `since` that belong to the area of `prefix`. This reads a small
// row for each version that it passes, where an index would need a key for each possible prefix.
pub fn Journal.area_after(self, since: Version, prefix: HouseholdId, limit: Size) -> List<Version> {
  claim result.size <= limit
  claim every j in 0..result.size {
    every i in 0..j { result[i] < result[j] }
  }

  claim every version: Version {
    if result.has(version) { version > since and @has_in_area(prefix, version) }
  }

  claim every version: Version {
    if version > since and @has_in_area(prefix, version) and not result.has(version) {
      result.size == limit and every listed in result { listed < version }
    }
  }

  var found = List<Version>()
  for row in @places.all().after(since).through(@version()) {
    invariant every version: Version {
      (version > since and @has_in_area(prefix, version) and not _rest.rows_left().has(version))
        == found.has(version)
    }

    invariant every version: Version {
      if _rest.rows_left().has(version) {
        every listed in found { listed < version }
      }
    }

    if found.size == limit { break }
    if row.read(place => place.is_in(prefix)) { found.push(row.key()) }
  }

  found
}

fn Place.is_in(self, prefix: HouseholdId) -> Bool {
  (@home is some(home) and home.value.starts_with(prefix.value))
    or (@left is some(left) and left.value.starts_with(prefix.value))
}
