import ./changes { Roster }
import ./ids { HouseholdId }

const place = Place { home: HouseholdId("h1") }

fn entry(seq: Seq) -> Entry {
  Entry {
    device: "ann",
    seq,
    received_at: Moment.epoch(),
    change: :roster(Roster { household: HouseholdId("h1"), people: Set() }),
    outcome: :rejected(Rejection { reason: :household_full }),
  }
}

test "the store refuses a change that would rewrite history" {
  var before = Journal()
  _ = before.append(entry(1), place)

  var after = copy before
  _ = after.append(entry(2), place)
  expect after.only_grew_since(before)

  match each(0..6) {
    0 => after.entries.remove(1)
    1 => after.entries.put(1, entry(3))
    2 => after.digests.remove(1)
    3 => after.digests.put(1, empty_digest)
    4 => after.places.remove(1)
    else => after.places.put(1, Place {})
  }

  expect not after.only_grew_since(before)
}

fn journal_of(entries: [Entry]) -> Journal {
  var journal = Journal()
  for next in entries { _ = journal.append(next, place) }
  journal
}

test "a digest depends on every part of every entry up to it, and on none after it" {
  first = entry(1)
  other = each(
    Entry { ..first, device: "bo" },
    Entry { ..first, received_at: Moment.epoch() + 1ms },
    Entry { ..first, change: :roster(Roster { household: HouseholdId("h2"), people: Set() }) },
    Entry { ..first, outcome: :moved(Moved {}) },
  )
  last = Entry { ..first, device: "cy" }
  expect journal_of([first, last]).digest(2) != journal_of([other, last]).digest(2)
  expect journal_of([last, first]).digest(1) == journal_of([last, other]).digest(1)
}

// A journal as it would be if an older server had saved it, and this one had then started.
pub fn with_places_rebuilt(journal: Journal) -> Journal {
  var older = copy journal
  older.places.clear()
  while older.missing(:places) > 0 { older.backfill_next(:places) }
  older
}
