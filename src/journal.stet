// Every change that the server has received, in order, with what came of it. An entry is saved
// together with its effect on the census, and never changes.
import codec
import json { Json }
import sha256
import server/store
import ./changes { Answered, Change, Edit, Listed, Moved, Outcome, Rejection, Resolution, Resolved }
import ./households { is_in_area }
import ./ids { FormId, HouseholdId, PersonId, Seq, Version }

part upgrade/older_entries

// `merged_into` is the kept id, for an answer or a resolution that names a retired one. That's
// whose history it's in, and the outcome doesn't say so if it was rejected.
pub data Entry {
  device: Text,
  seq: Seq,
  received_at: Moment,
  change: Change,
  outcome: Outcome,
  merged_into: PersonId? = none,
}

Entry is Json

pub Entry is store.Row {
  version = 2

  fn upgrade(take old: EntryV1) -> Entry {
    EntryV1 { device, seq, received_at, change, outcome } = take old
    Entry { device, seq, received_at, change, outcome: outcome.upgrade() }
  }
}

// Whether this belongs in a form's history. A person's has a roster or a split only if it housed
// them, under any of their ids.
pub spec fn Entry.concerns(self, form: FormId) -> Bool {
  match @change {
    :roster(roster) => form == roster.household.form()
      or (@outcome is :listed(listed) and any person in listed.added { form == person.form() })
    :split(split) => form == split.from.form()
      or form == split.into.form()
      or (@outcome is :moved(moved)
        and any id in split.people { form == (moved.aliases.get(id) else id).form() })
    :answer(answers) => form == (@merged_into?.form() else answers.form)
    :resolve(resolution) => form == (@merged_into?.form() else resolution.form)
    :merge(_) => @outcome is :merged(merged)
      and (form == merged.retired.form()
        or form == merged.kept.form()
        or form == merged.left.form())
  }
}

fn Entry.forms(self) -> List<FormId> {
  claim every form: FormId { result.has(form) == @concerns(form) }

  var forms = List<FormId>()
  match @change {
    :roster(roster) => {
      forms.push(roster.household.form())
      if @outcome is :listed(listed) { forms += listed.added.map(person => person.form()) }
    }
    :split(split) => {
      forms += [split.from.form(), split.into.form()]
      if @outcome is :moved(moved) {
        forms += split.people.map(id => (moved.aliases.get(id) else id).form())
      }
    }
    :answer(answers) => forms.push(@merged_into?.form() else answers.form)
    :resolve(resolution) => forms.push(@merged_into?.form() else resolution.form)
    :merge(_) => if @outcome is :merged(merged) {
      forms += [merged.retired.form(), merged.kept.form(), merged.left.form()]
    }
  }

  forms
}

data EntryIndexes { origin: store.Index<(Text, Seq)>, form: store.Index<FormId> }

EntryIndexes is store.Indexes<Version, Entry> {
  fn add_keys(edit self, _version: Version, entry: Entry) {
    claim every key: (Text, Seq) {
      @origin.has(key) == ((old @origin).has(key) or key == (entry.device, entry.seq))
    }

    claim every key: FormId {
      @form.has(key) == ((old @form).has(key) or entry.concerns(key))
    }

    @origin.add_unique((entry.device, entry.seq))
    forms = entry.forms()
    for done, form in forms {
      invariant every key: FormId {
        @form.has(key) == ((old @form).has(key) or forms[..done].has(key))
      }

      @form.add(form)
    }
  }
}

// The households whose areas a change belongs to. `left` is the one that a split or a merge takes
// people from. An entry can't hold this, since it's hashed into marks and is never rewritten.
pub data Place { home: HouseholdId? = none, left: HouseholdId? = none }

// `home_of` says where a person lived when this change arrived.
pub fn Entry.place(self, home_of: fn(PersonId) -> HouseholdId?) -> Place {
  match @change {
    :roster(roster) => Place { home: roster.household }
    :split(split) => Place { home: split.into, left: split.from }
    :answer(Edit { form, .. }) | :resolve(Resolution { form, .. }) => match ids.subject(form) {
      :household(id) => Place { home: id }
      :person(id) => Place { home: home_of(@merged_into else id) }
    }
    :merge(_) => match @outcome {
      :merged(merged) => Place { home: home_of(merged.kept), left: merged.left }
      else => Place {}
    }
  }
}

data Progress { last_seq: Seq, stored_bytes: Int }

// A version's digest covers its entry and the digest before it, and so the whole history up to it.
type Digest = [u8; 32]

const empty_digest: Digest = [0; 32]

fn chain(previous: Digest, entry: Entry) -> Digest {
  sha256.sha256(concat([previous, json.encode(entry)]))
}

pub type Journal {
  entries: store.Table<Version, Entry, store.InMemory, EntryIndexes> = store.Table(),
  progress: store.Table<Text, Progress> = store.Table(),
  digests: store.Table<Version, Digest> = store.Table(),
  places: store.Table<Version, Place> = store.Table(),
}

pub Journal is store.Tables

pub fn Journal.new() -> Journal { Journal {} }

pub spec fn Journal.entry(self, version: Version) -> Entry? { @entries.row(version) }

pub spec fn Journal.place(self, version: Version) -> Place? { @places.row(version) }

pub fn Journal.version(self) -> Version { @entries.size() }

pub fn Journal.next_version(self) -> Version { @version() + 1 }

// The number of the last change that's saved from this device, or 0 if there's none.
pub fn Journal.last_seq(self, device: Str) -> Int { @progress.get(device)?.last_seq else 0 }

// The size of a device's changes and their outcomes, as JSON.
pub fn Journal.stored_bytes(self, device: Str) -> Int { @progress.get(device)?.stored_bytes else 0 }

// Whether the versions run from 1 with no gap, and have each device's changes up to its last, once
// each and in order.
pub spec fn Journal.is_valid(self) -> Bool {
  (every version: Version {
    (@entry(version) is not none) == (1 <= version <= @version())
  })
    and (every version: Version {
      if @entry(version) is some(entry) { entry.seq <= @last_seq(entry.device) }
    })
    and (every device: Text, seq: Seq {
      if seq <= @last_seq(device) {
        any version: Version {
          @entry(version) is some(entry) and entry.device == device and entry.seq == seq
        }
      }
    })
    and every earlier: Version, later: Version {
      if earlier < later and @entry(earlier) is some(first) and @entry(later) is some(second) {
        first.device != second.device or first.seq < second.seq
      }
    }
}

pub fn Journal.find(self, device: Str, seq: Seq) -> (Version, Entry)? {
  claim if result is some((version, entry)) {
    identical(@entry(version), some(entry)) and entry.device == device and entry.seq == seq
  }

  claim every version: Version {
    if @entry(version) is some(entry) and entry.device == device and entry.seq == seq {
      result is some((found, _)) and found == version
    }
  }

  claim if @is_valid() and seq <= @last_seq(device) { result is not none }

  @entries.find(it => it.origin, (device, seq))
}

pub fn Journal.get(self, version: Version) -> Entry? { @entries.get(version) }

// Whether there's a change with that version, in the history of `form` or else of the whole census.
pub spec fn Journal.has_in_history(self, form: FormId?, version: Version) -> Bool {
  @entry(version) is some(entry) and if form is some(id) { entry.concerns(id) } else { true }
}

// The first `limit` versions after `since` in that history.
pub fn Journal.versions_after(self, since: Version, form: FormId?, limit: Size) -> List<Version> {
  claim result.size <= limit
  claim every j in 0..result.size {
    every i in 0..j { result[i] < result[j] }
  }

  claim every version: Version {
    if result.has(version) { version > since and @has_in_history(form, version) }
  }

  claim every version: Version {
    if version > since and @has_in_history(form, version) and not result.has(version) {
      result.size == limit and every listed in result { listed < version }
    }
  }

  match form {
    none => @entries.all().after(since).limit(limit).keys()
    some(id) => @history_after(since, id).limit(limit).keys()
  }
}

fn Journal.history_after(
  self,
  since: Version,
  form: FormId,
) -> store.Iter<Version, Entry, store.InMemory, store.ByIndex<Version>> {
  claim every version: Version {
    result.plan.rows.has(version) == (version > since and @has_in_history(form, version))
  }

  @entries.all_with_key(it => it.form, form).after(since)
}

// Whether this is `before` with `entry` added as the next version, and nothing else changed.
pub spec fn Journal.has_appended(self, before: Journal, version: Version, entry: Entry) -> Bool {
  version == before.version() + 1
    and @version() == version
    and before.entry(version) is none
    and identical(@entry(version), some(entry))
    and (every other: Version {
      other == version or identical(@entry(other), before.entry(other))
    })
    and @last_seq(entry.device) == entry.seq
    and every device: Text {
      device == entry.device
        or (@last_seq(device) == before.last_seq(device)
          and @stored_bytes(device) == before.stored_bytes(device))
    }
}

pub fn Journal.append(edit self, take entry: Entry, take place: Place) -> Version {
  proved require entry.seq - 1 == @last_seq(entry.device)

  claim @has_appended(old self, result, entry)
  claim every version: Version {
    @place(version) == if version == result { some(place) } else { (old self).place(version) }
  }

  claim if (old self).is_valid() { @is_valid() }
  claim if (old self).is_chained() { @is_chained() }

  version = @next_version()
  size = json.encode(entry.change).size + json.encode(entry.outcome).size
  stored_bytes = @stored_bytes(entry.device) + size
  @progress.put(entry.device, Progress { last_seq: entry.seq, stored_bytes })
  @entries.insert(version, entry)
  @places.insert(version, place)
  @extend_chain()
  version
}

// ## Areas

// Whether the change with that version belongs to the area of `prefix`.
pub spec fn Journal.has_in_area(self, prefix: HouseholdId, version: Version) -> Bool {
  version <= @version()
    and @place(version) is some(place)
    and ((place.home is some(home) and is_in_area(home, prefix))
      or (place.left is some(left) and is_in_area(left, prefix)))
}

// The first `limit` versions after `since` that belong to the area of `prefix`. This reads a small
// row for each version that it passes, where an index would need a key for each possible prefix.
pub fn Journal.area_after(self, since: Version, prefix: HouseholdId, limit: Size) -> List<Version> {
  claim result.size <= limit
  claim every j in 0..result.size {
    every i in 0..j { result[i] < result[j] }
  }

  claim every version: Version {
    if result.has(version) { version > since and @has_in_area(prefix, version) }
  }

  claim every version: Version {
    if version > since and @has_in_area(prefix, version) and not result.has(version) {
      result.size == limit and every listed in result { listed < version }
    }
  }

  var found = List<Version>()
  for row in @places.all().after(since).through(@version()) {
    invariant every version: Version {
      (version > since and @has_in_area(prefix, version) and not _rest.rows_left().has(version))
        == found.has(version)
    }

    invariant every version: Version {
      if _rest.rows_left().has(version) {
        every listed in found { listed < version }
      }
    }

    if found.size == limit { break }
    if row.read(place => place.is_in(prefix)) { found.push(row.key()) }
  }

  found
}

fn Place.is_in(self, prefix: HouseholdId) -> Bool {
  (@home is some(home) and home.value.starts_with(prefix.value))
    or (@left is some(left) and left.value.starts_with(prefix.value))
}

// ## Marks

fn Journal.digest(self, version: Version) -> Digest? {
  if version == 0 { empty_digest } else { @digests.get(version) }
}

// Whether each digest is the one for its version's entry and the digest before it.
pub spec fn Journal.is_chained(self) -> Bool {
  opaque

  every version: Version {
    if version > 0 and @digest(version) is some(digest) {
      @digest(version - 1) is some(previous)
        and @entry(version) is some(entry)
        and digest == chain(previous, entry)
    }
  }
}

// Whether two journals have the same history up to a version.
spec fn agree_through(first: Journal, second: Journal, through: Int) -> Bool {
  every version: Version {
    if 1 <= version <= through { identical(first.entry(version), second.entry(version)) }
  }
}

// Whether two journals have the same digest for a version, though its entry or the digest before it
// differs. This counts any cause, from a collision in SHA-256 to a `chain` that ignores its input.
spec fn collide_at(first: Journal, second: Journal, version: Version) -> Bool {
  version > 0
    and first.digest(version) is not none
    and first.digest(version) == second.digest(version)
    and not (first.digest(version - 1) == second.digest(version - 1)
      and identical(first.entry(version), second.entry(version)))
}

// Any journal that has a history gives it the same digest, whatever came after it.
pub proof fn same_history_same_digest(first: Journal, second: Journal, through: Version) {
  require first.is_chained(), second.is_chained()
  require first.digest(through) is not none, second.digest(through) is not none
  require agree_through(first, second, through)

  claim first.digest(through) == second.digest(through)

  if through > 0 { same_history_same_digest(first, second, through - 1) }
}

// If different histories share a digest, then at some version `chain` gave one digest for different
// inputs. That would hold of any `chain`, so it doesn't show that marks tell histories apart. Only
// tests do.
pub proof fn shared_digest_agrees_or_collides(first: Journal, second: Journal, through: Version) {
  require first.is_chained(), second.is_chained()
  require first.digest(through) is not none, first.digest(through) == second.digest(through)

  claim agree_through(first, second, through)
    or any version: Version { collide_at(first, second, version) }

  if through > 0 and not collide_at(first, second, through) {
    shared_digest_agrees_or_collides(first, second, through - 1)
  }
}

pub spec fn Journal.is_mark_of(self, mark: Str, version: Version) -> Bool {
  @digest(version) is some(digest) and mark == spell_mark(version, digest)
}

fn spell_mark(version: Version, digest: Digest) -> Text { "{version}-{codec.hex(digest)}" }

// A text that stands for the whole history up to a version.
pub fn Journal.mark(self, version: Version) -> Text {
  claim @is_mark_of(result, version) and result.size <= 128

  digest = @digest(version) else panic("each version has a digest before any device connects")
  spell_mark(version, digest)
}

// Whether this journal has the history that a mark stands for, as it was.
pub fn Journal.includes(self, mark: Str) -> Bool {
  claim result == any version: Version { version <= @version() and @is_mark_of(mark, version) }

  mark.cut('-').0.to_int() is some(version)
    and 0 <= version <= @version()
    and @mark(version) == mark
}

// Whether this differs from `before` only in its digests and places.
pub spec fn Journal.has_entries_of(self, before: Journal) -> Bool {
  identical(@entries, before.entries) and identical(@progress, before.progress)
}

// Gives the next entry its digest, which follows from the last one's.
fn Journal.extend_chain(edit self) {
  claim @has_entries_of(old self) and identical(@places, old @places)
  claim if (old self).is_chained() { @is_chained() }

  last = @digests.size()
  previous = @digest(last) else panic("digests are added in order")
  entry = @get(last + 1) else panic("an entry is missing its digest")
  @digests.insert(last + 1, chain(previous, entry))
}

pub fn Journal.only_grew_since(self, before: Journal) -> Bool {
  @entries.all_old_rows(before.entries, _ => false)
    and @digests.all_old_rows(before.digests, _ => false)
    and @places.all_old_rows(before.places, _ => false)
}
