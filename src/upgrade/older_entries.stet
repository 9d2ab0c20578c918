// What the journal needs in order to take over an older server's entries.
part of journal

// ## From before merges
// The store converts these as it reads them.

// An entry as it was saved before there were merges, when `moved` held nothing.
data EntryV1 { device: Text, seq: Seq, received_at: Moment, change: Change, outcome: OutcomeV1 }
pub EntryV1 is store.Row

type OutcomeV1 =
  | listed(Listed)
  | moved
  | answered(Answered)
  | resolved(Resolved)
  | rejected(Rejection)

fn OutcomeV1.upgrade(take self) -> Outcome {
  match take self {
    :listed(listed) => :listed(listed)
    :moved => :moved(Moved {})
    :answered(answered) => :answered(answered)
    :resolved(resolved) => :resolved(resolved)
    :rejected(rejection) => :rejected(rejection)
  }
}

// ## From before marks or areas

// The rows that the journal keeps beside each entry, and that an older server didn't.
pub type Backfill = digests | places

// How many entries have no such row. They're the last ones.
pub fn Journal.missing(self, rows: Backfill) -> Int {
  @version() - match rows {
    :digests => @digests.size()
    :places => @places.size()
  }
}

// Gives such a row to the first entry that has none.
pub fn Journal.backfill_next(edit self, rows: Backfill) {
  claim @has_entries_of(old self)
  claim if (old self).is_chained() { @is_chained() }

  match rows {
    :digests => @extend_chain()
    :places => {
      version = @places.size() + 1
      entry = @get(version) else panic("an entry is missing its place")
      @places.insert(version, entry.place(person => @home_before(version, person)))
    }
  }
}

// Until an id is retired, each change in its history has the `home` where that left the person.
fn Journal.home_before(self, version: Version, person: PersonId) -> HouseholdId? {
  history = @entries.all_with_key(it => it.form, person.form())
  latest = try history.before(version).reversed().limit(1).keys().first()
  place = @places.get(latest) else panic("places are added in order")
  place.home
}
