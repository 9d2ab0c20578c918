// Every change that the server has received, in order, with what came of it. An entry is saved
// together with its effect on the census, and never changes.
import json { Json }
import server/store
import ./changes { Answered, Change, Edit, Listed, Moved, Outcome, Rejection, Resolution, Resolved }
import ./ids { FormId, HouseholdId, PersonId, Seq, Version }

part journal/areas, journal/histories, journal/marks, upgrade/older_entries

// `merged_into` is the kept id, for an answer or a resolution that names a retired one. That's
// whose history it's in, and the outcome doesn't say so if it was rejected.
pub data Entry {
  device: Text,
  seq: Seq,
  received_at: Moment,
  change: Change,
  outcome: Outcome,
  merged_into: PersonId? = none,
}

Entry is Json

pub Entry is store.Row {
  version = 2

  fn upgrade(take old: EntryV1) -> Entry {
    EntryV1 { device, seq, received_at, change, outcome } = take old
    Entry { device, seq, received_at, change, outcome: outcome.upgrade() }
  }
}

data EntryIndexes { origin: store.Index<(Text, Seq)>, form: store.Index<FormId> }

EntryIndexes is store.Indexes<Version, Entry> {
  fn add_keys(edit self, _version: Version, entry: Entry) {
    claim every key: (Text, Seq) {
      @origin.has(key) == ((old @origin).has(key) or key == (entry.device, entry.seq))
    }

    claim every key: FormId {
      @form.has(key) == ((old @form).has(key) or entry.concerns(key))
    }

    @origin.add_unique((entry.device, entry.seq))
    forms = entry.forms()
    for done, form in forms {
      invariant every key: FormId {
        @form.has(key) == ((old @form).has(key) or forms[..done].has(key))
      }

      @form.add(form)
    }
  }
}

data Progress { last_seq: Seq, stored_bytes: Int }

pub type Journal {
  entries: store.Table<Version, Entry, store.InMemory, EntryIndexes> = store.Table(),
  progress: store.Table<Text, Progress> = store.Table(),
  digests: store.Table<Version, Digest> = store.Table(),
  places: store.Table<Version, Place> = store.Table(),
}

pub Journal is store.Tables

pub fn Journal.new() -> Journal { Journal {} }

pub spec fn Journal.entry(self, version: Version) -> Entry? { @entries.row(version) }

pub fn Journal.version(self) -> Version { @entries.size() }

pub fn Journal.next_version(self) -> Version { @version() + 1 }

// The number of the last change that's saved from this device, or 0 if there's none.
pub fn Journal.last_seq(self, device: Str) -> Int { @progress.get(device)?.last_seq else 0 }

// The size of a device's changes and their outcomes, as JSON.
pub fn Journal.stored_bytes(self, device: Str) -> Int { @progress.get(device)?.stored_bytes else 0 }

// Whether the versions run from 1 with no gap, and have each device's changes up to its last, once
// each and in order.
pub spec fn Journal.is_valid(self) -> Bool {
  (every version: Version {
    (@entry(version) is not none) == (1 <= version <= @version())
  })
    and (every version: Version {
      if @entry(version) is some(entry) { entry.seq <= @last_seq(entry.device) }
    })
    and (every device: Text, seq: Seq {
      if seq <= @last_seq(device) {
        any version: Version {
          @entry(version) is some(entry) and entry.device == device and entry.seq == seq
        }
      }
    })
    and every earlier: Version, later: Version {
      if earlier < later and @entry(earlier) is some(first) and @entry(later) is some(second) {
        first.device != second.device or first.seq < second.seq
      }
    }
}

pub fn Journal.find(self, device: Str, seq: Seq) -> (Version, Entry)? {
  claim if result is some((version, entry)) {
    identical(@entry(version), some(entry)) and entry.device == device and entry.seq == seq
  }

  claim every version: Version {
    if @entry(version) is some(entry) and entry.device == device and entry.seq == seq {
      result is some((found, _)) and found == version
    }
  }

  claim if @is_valid() and seq <= @last_seq(device) { result is not none }

  @entries.find(it => it.origin, (device, seq))
}

pub fn Journal.get(self, version: Version) -> Entry? { @entries.get(version) }

// Whether this is `before` with `entry` added as the next version, and nothing else changed.
pub spec fn Journal.has_appended(self, before: Journal, version: Version, entry: Entry) -> Bool {
  version == before.version() + 1
    and @version() == version
    and before.entry(version) is none
    and identical(@entry(version), some(entry))
    and (every other: Version {
      other == version or identical(@entry(other), before.entry(other))
    })
    and @last_seq(entry.device) == entry.seq
    and every device: Text {
      device == entry.device
        or (@last_seq(device) == before.last_seq(device)
          and @stored_bytes(device) == before.stored_bytes(device))
    }
}

pub fn Journal.append(edit self, take entry: Entry, take place: Place) -> Version {
  proved require entry.seq - 1 == @last_seq(entry.device)

  claim @has_appended(old self, result, entry)
  claim every version: Version {
    @place(version) == if version == result { some(place) } else { (old self).place(version) }
  }

  claim if (old self).is_valid() { @is_valid() }
  claim if (old self).is_chained() { @is_chained() }

  version = @next_version()
  size = json.encode(entry.change).size + json.encode(entry.outcome).size
  stored_bytes = @stored_bytes(entry.device) + size
  @progress.put(entry.device, Progress { last_seq: entry.seq, stored_bytes })
  @entries.insert(version, entry)
  @places.insert(version, place)
  @extend_chain()
  version
}

// Whether this differs from `before` only in its digests and places.
pub spec fn Journal.has_entries_of(self, before: Journal) -> Bool {
  identical(@entries, before.entries) and identical(@progress, before.progress)
}

pub fn Journal.only_grew_since(self, before: Journal) -> Bool {
  @entries.all_old_rows(before.entries, _ => false)
    and @digests.all_old_rows(before.digests, _ => false)
    and @places.all_old_rows(before.places, _ => false)
}
