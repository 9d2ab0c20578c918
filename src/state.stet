// All that's stored, and the one path by which a device's change reaches it.
import server/saved_state
import server/store
import ./changes {
  Answered, Change, Edit, Merge, Merged, Outcome, Reason, Rejection, Resolution, Resolved,
  max_merged_answers, max_occupants,
}
import ./devices { Device }
import ./forms { Forms, Transfer }
import ./households { Households, is_in_area }
import ./ids { FormId, HouseholdId, PersonId, QuestionId, Version }
import ./journal { Entry, Journal }
import ./protocol { Ack, Push, Refusal }
import ./question { Question }

part state/edits, state/following, state/merging, state/moves, upgrade/run

pub type State {
  pub readonly households: Households = Households(),
  pub readonly forms: Forms = Forms(),
  pub readonly journal: Journal = Journal(),
}

pub State is store.Tables

pub const database = saved_state.Database<State>.new()

pub State is saved_state.Stored {
  // This runs after every change, and nothing is saved if a rule is broken.
  fn rules(before: State, after: State, edit tx: saved_state.Tx) {
    kept_everyone =
      tx.keeps_rule("everyone stays counted", after.households.keeps_everyone(before.households))
    proved require kept_everyone

    kept_history =
      tx.keeps_rule("history is never rewritten", after.journal.only_grew_since(before.journal))
    proved require kept_history

    proved require if before.is_valid() { after.is_valid() }
  }
}

// What's true of every state that the server can reach. Nothing tests this as the server runs.
pub spec fn State.is_valid(self) -> Bool {
  @households.is_valid() and @journal.is_valid() and @forms.is_valid(@journal.version())
}

pub proof fn new_state_is_valid() {
  claim State {}.is_valid()
  claim State {}.journal.is_chained() and State {}.households.tracks_vacancies()
}

// Applies a device's next change, or repeats the acknowledgment of an earlier one.
pub fn State.receive(edit self, device: Device, push: Push, now: Moment) -> Ack fails Refusal {
  spec before = old self
  spec acked = before.journal.last_seq(device.name)
  spec is_new = succeeds and push.seq > acked

  claim if before.is_valid() { @is_valid() }
  claim if before.journal.is_chained() { @journal.is_chained() }
  claim if before.households.tracks_vacancies() { @households.tracks_vacancies() }

  // A device's changes are taken in order, with none skipped. The next one always is, given room,
  // unless it's a retry that was made without knowing of a merge.
  claim if succeeds {
    push.seq <= acked + 1 and @journal.last_seq(device.name) == max(acked, push.seq)
  }

  claim if push.seq == acked + 1 {
    succeeds
      == (before.journal.stored_bytes(device.name) < device.quota
        and not before.is_stale_retry(push))
  }

  // A new change is added to the journal, with the very version and outcome that are acknowledged.
  claim if is_new {
    @journal.has_appended(before.journal, result.version, Entry {
      device: device.name,
      seq: push.seq,
      received_at: now,
      change: push.change,
      outcome: result.outcome,
      merged_into: before.merged_into(push.change),
    })
  }

  // No acknowledgment is given, even for a resend, unless the journal has that change and outcome.
  claim if succeeds {
    result.seq == push.seq
      and @journal.entry(result.version) is some(entry)
      and (entry.device, entry.seq) == (device.name, push.seq)
      and entry.change == push.change
      and identical(entry.outcome, result.outcome)
  }

  // A change that's in the journal is always acknowledged again, even over the quota.
  claim every version: Version {
    if push.seq <= acked
        and before.journal.entry(version) is some(entry)
        and (entry.device, entry.seq) == (device.name, push.seq)
        and entry.change == push.change {
      succeeds and result.version == version
    }
  }

  // A resend or a refusal changes nothing, and a rejection only adds to the journal.
  claim if push.seq <= acked or fails { identical(self, before) }
  claim if succeeds and result.outcome is :rejected(_) {
    identical(@households, before.households) and identical(@forms, before.forms)
  }

  // What's promised of each kind of change is in state/moves.stet, edits.stet and merging.stet.
  claim if is_new and push.change is :roster(roster) {
    @keeps_roster_promises(before, roster, result.outcome)
  }

  claim if is_new and push.change is :split(split) {
    @keeps_split_promises(before, split, result.outcome)
  }

  claim if is_new and push.change is :answer(answers) {
    @keeps_answer_promises(before, device, answers, result)
  }

  claim if is_new and push.change is :resolve(resolution) {
    @keeps_resolution_promises(before, device, resolution, result)
  }

  claim if is_new and push.change is :merge(merge) {
    @keeps_merge_promises(before, device, merge, result)
  }

  // Whatever its kind, it doesn't disturb who lives where, or who is one person.
  claim if is_new { @evicts_only_as_named(before, push.change, result.outcome) }
  claim @keeps_merged_ids_together(before, push.change)

  // Nor does it get past a tablet that pulls just a form or an area (state/following.stet).
  claim @tells_histories(before)
  claim @tells_areas(before)
  claim if is_new { @is_in_just_its_areas(before, push.change, result) }

  last_seq = @journal.last_seq(device.name)
  if push.seq <= last_seq { return @repeat_ack(device, push) }
  if push.seq - 1 > last_seq {
    fail Refusal { code: :seq_gap, detail: "the next change is {last_seq + 1}" }
  }

  if @journal.stored_bytes(device.name) >= device.quota {
    fail Refusal { code: :over_quota, detail: "this device has stored all that it may" }
  }

  if @is_stale_retry(push) {
    fail Refusal {
      code: :merged_since,
      detail: "that person has had a merge since you read their form",
    }
  }

  merged_into = @merged_into(push.change)

  // A rejection is saved and acknowledged too. Otherwise it would block the device's later changes,
  // and a second try could have another outcome.
  outcome = @apply(device, push.change) catch rejection { Outcome.rejected(rejection) }
  entry = Entry {
    device: device.name,
    seq: push.seq,
    received_at: now,
    change: push.change,
    outcome,
    merged_into,
  }

  // This only asks about people whom the change didn't move.
  place = entry.place(person => @households.home_of(person))
  version = @journal.append(entry, place)
  Ack { seq: push.seq, version, outcome }
}

fn State.repeat_ack(self, device: Device, push: Push) -> Ack fails Refusal {
  (version, entry) = @journal.find(device.name, push.seq)
    else panic("the journal has each change up to a device's last")

  // A tablet that was wiped counts from 1 again. It mustn't be told that its new work is saved.
  if entry.change != push.change {
    fail Refusal { code: :seq_reused, detail: "change {push.seq} was a different one" }
  }

  Ack { seq: push.seq, version, outcome: entry.outcome }
}

fn State.apply(edit self, device: Device, change: Change) -> Outcome fails Rejection {
  claim if (old @households).is_valid() { @households.is_valid() }
  claim if (old @households).tracks_vacancies() { @households.tracks_vacancies() }
  claim if (old @forms).is_valid(@journal.version()) { @forms.is_valid(@journal.version() + 1) }

  // The journal finds a change's histories from its outcome, so that has to name all that changed.
  claim every form: FormId, id: QuestionId {
    if @forms.question(form, id) != (old @forms).question(form, id) {
      succeeds and match change {
        :answer(answers) => form == ((old self).merged_into(change)?.form() else answers.form)
        :resolve(resolution) =>
          form == ((old self).merged_into(change)?.form() else resolution.form)
        :merge(_) => result is :merged(merged)
          and (form == merged.retired.form() or form == merged.kept.form())
        :roster(_) | :split(_) => false
      }
    }
  }

  claim every person: PersonId {
    if @households.home_of(person) is some(home) and (old @households).home_of(person) != home {
      succeeds and match change {
        :roster(roster) => result is :listed(listed)
          and listed.added.has(person)
          and home == roster.household
          and (old @households).home_of(person) is none
        :split(split) => result is :moved(moved)
          and home == split.into
          and (old @households).home_of(person) == split.from
          and any id in split.people { person == (moved.aliases.get(id) else id) }
        :answer(_) | :resolve(_) | :merge(_) => false
      }
    }
  }

  match change {
    :roster(roster) => :listed(@households.list(roster))
    :split(split) => :moved(@households.split(split))
    :answer(answers) => :answered(@answer(device, answers))
    :resolve(resolution) => :resolved(@resolve(device, resolution))
    :merge(merge) => :merged(@merge(device, merge))
  }
}
