// All that's stored, and the one path by which a device's change reaches it.
import server/saved_state
import server/store
import ./changes {
  Answered, Change, Edit, Merge, Merged, Outcome, Reason, Rejection, Resolution, Resolved,
  max_occupants,
}
import ./devices { Device }
import ./forms { Forms, Transfer }
import ./households { Households }
import ./ids { FormId, HouseholdId, PersonId, QuestionId, Version }
import ./journal { Entry, Journal }
import ./protocol { Ack, Push, Refusal }

pub type State {
  pub readonly households: Households = Households(),
  pub readonly forms: Forms = Forms(),
  pub readonly journal: Journal = Journal(),
}

pub State is store.Tables

pub const database = saved_state.Database<State>.new()

pub State is saved_state.Stored {
  // This runs after every change, and nothing is saved if a rule is broken.
  fn rules(before: State, after: State, edit tx: saved_state.Tx) {
    kept_everyone =
      tx.keeps_rule("everyone stays counted", after.households.keeps_everyone(before.households))
    proved require kept_everyone

    kept_history =
      tx.keeps_rule("history is never rewritten", after.journal.only_grew_since(before.journal))
    proved require kept_history

    proved require if before.is_valid() { after.is_valid() }
  }
}

// What's true of every state that the server can reach. Nothing tests this as the server runs.
pub spec fn State.is_valid(self) -> Bool {
  @households.is_valid() and @journal.is_valid() and @forms.is_valid(@journal.version())
}

pub proof fn new_state_is_valid() {
  claim State {}.is_valid()
  claim State {}.journal.is_chained() and State {}.households.tracks_vacancies()
}

// Applies a device's next change, or repeats the acknowledgment of an earlier one.
pub fn State.receive(edit self, device: Device, push: Push, now: Moment) -> Ack fails Refusal {
  spec before = old self
  spec acked = before.journal.last_seq(device.name)

  claim if before.is_valid() { @is_valid() }
  claim if before.journal.is_chained() { @journal.is_chained() }
  claim if before.households.tracks_vacancies() { @households.tracks_vacancies() }

  // A device's changes are taken in order, with none skipped. The next one always is, given room.
  claim if succeeds {
    push.seq <= acked + 1 and @journal.last_seq(device.name) == max(acked, push.seq)
  }

  claim if push.seq == acked + 1 {
    succeeds == (before.journal.stored_bytes(device.name) < device.quota)
  }

  // A new change is added to the journal, with the very version and outcome that are acknowledged.
  claim if succeeds and push.seq > acked {
    @journal.has_appended(before.journal, result.version, Entry {
      device: device.name,
      seq: push.seq,
      received_at: now,
      change: push.change,
      outcome: result.outcome,
      merged_into: before.merged_into(push.change),
    })
  }

  // No acknowledgment is given, even for a resend, unless the journal has that change and outcome.
  claim if succeeds {
    result.seq == push.seq
      and @journal.entry(result.version) is some(entry)
      and (entry.device, entry.seq) == (device.name, push.seq)
      and entry.change == push.change
      and identical(entry.outcome, result.outcome)
  }

  // A change that's in the journal is always acknowledged again, even over the quota.
  claim every version: Version {
    if push.seq <= acked
        and before.journal.entry(version) is some(entry)
        and (entry.device, entry.seq) == (device.name, push.seq)
        and entry.change == push.change {
      succeeds and result.version == version
    }
  }

  // A resend or a refusal changes nothing, and a rejection only adds to the journal.
  claim if push.seq <= acked or fails { identical(self, before) }
  claim if succeeds and result.outcome is :rejected(_) {
    identical(@households, before.households) and identical(@forms, before.forms)
  }

  // A roster adds its newcomers if there's room, and its outcome says who they were.
  claim if succeeds and push.seq > acked and push.change is :roster(roster) {
    if before.households.can_list(roster) {
      result.outcome is :listed(listed)
        and listed.added == before.households.newcomers(roster)
        and @households.has_settled(before.households, listed.added, roster.household)
        and @households.are_elsewhere(roster, listed.elsewhere)
    } else {
      result.outcome.is_rejected_as(:household_full)
    }
  }

  // However many ids fit in a request, its outcome stays small enough to save, send and pull.
  claim if succeeds and push.seq > acked and result.outcome is :listed(listed) {
    listed.added.size <= max_occupants and listed.elsewhere.size <= max_occupants
  }

  // A split happens unless something bars it, and then moves all of its people and nobody else.
  claim if succeeds and push.seq > acked and push.change is :split(split) {
    match before.households.bar_to_split(split) {
      none => result.outcome is :moved(_)
        and @households.has_settled(before.households, before.households.movers(split), split.into)
      some(reason) => result.outcome.is_rejected_as(reason)
    }
  }

  // Nobody leaves a household, except by a split that names them.
  claim every person: PersonId {
    if before.households.home_of(person) is some(home) and @households.home_of(person) != home {
      push.change is :split(split)
        and before.households.movers(split).has(person)
        and split.from == home
        and @households.home_of(person) == split.into
    }
  }

  // An edit is accepted if its form exists and its base is real. It then records all of its answers
  // and leaves every other question alone, and its outcome says what was replaced and what
  // conflicts.
  claim if succeeds and push.seq > acked and push.change is :answer(answers) {
    match before.bar_to_edit(answers.form, answers.base) {
      none => result.outcome is :answered(answered)
        and @forms.has_answered(before.forms, answers, device.name, result.version, answered)
      some(reason) => result.outcome.is_rejected_as(reason)
    }
  }

  // So a tablet that drops the answers whose versions are in `replaced` drops just those that are
  // gone.
  claim if succeeds
      and push.seq > acked
      and before.is_valid()
      and push.change is :answer(answers)
      and result.outcome is :answered(answered) {
    every id: QuestionId {
      replaced = answered.replaced.get(id) else []
      every earlier in before.forms.question(answers.form, id).answers {
        replaced.has(earlier.version) != @forms.question(answers.form, id).answers.has(earlier)
      }
    }
  }

  // A resolution happens unless something bars it, and then the supervisor's value is the only one.
  claim if succeeds and push.seq > acked and push.change is :resolve(resolution) {
    match before.bar_to_resolve(device, resolution) {
      none => result.outcome is :resolved(resolved)
        and @forms.has_resolved(before.forms, resolution, device.name, result.version, resolved)
      some(reason) => result.outcome.is_rejected_as(reason)
    }
  }

  // Answers and resolutions move nobody.
  claim if push.change is :answer(_) | :resolve(_) { identical(@households, before.households) }

  // No answer is overwritten by a device that hadn't seen it.
  claim match push.change {
    :answer(answers) => @forms.keeps_unseen(before.forms, device.name, answers.base)
    :resolve(resolution) => @forms.keeps_unseen(before.forms, device.name, resolution.base)
    :roster(_) | :split(_) => identical(@forms, before.forms)
    :merge(_) => true
  }

  // If an answer differs from one that its device hadn't seen, the question is left in conflict.
  claim if succeeds
      and push.seq > acked
      and result.outcome is not :rejected(_)
      and push.change is :answer(answers) {
    every id, value in answers.answers {
      every earlier in before.forms.question(answers.form, id).answers {
        if earlier.device != device.name
            and earlier.version > answers.base
            and earlier.value != value {
          @forms.question(answers.form, id).is_conflict()
        }
      }
    }
  }

  // Nothing but a supervisor's resolution discards another device's side of a conflict.
  claim every form: FormId, id: QuestionId {
    question = before.forms.question(form, id)
    every side in question.answers {
      if question.is_conflict()
          and side.device != device.name
          and not @forms.question(form, id).answers.has(side) {
        device.role is :supervisor
          and push.change is :resolve(resolution)
          and (resolution.form, resolution.question) == (form, id)
      }
    }
  }

  // Only a supervisor can resolve a conflict.
  claim if push.change is :resolve(_) and device.role is not :supervisor {
    identical(@forms, before.forms)
  }

  // Whatever changes a form is in its history, so a tablet that pulls only that form misses
  // nothing.
  claim every form: FormId, id: QuestionId {
    if @forms.question(form, id) != before.forms.question(form, id) {
      @journal.has_in_history(form, @journal.version())
    }
  }

  claim every person: PersonId {
    if @households.home_of(person) is some(home) and before.households.home_of(person) != home {
      @journal.has_in_history(person.form(), @journal.version())
        and @journal.has_in_history(home.form(), @journal.version())
        and if before.households.home_of(person) is some(left) {
          @journal.has_in_history(left.form(), @journal.version())
        }
    }
  }

  last_seq = @journal.last_seq(device.name)
  if push.seq <= last_seq { return @repeat_ack(device, push) }
  if push.seq - 1 > last_seq {
    fail Refusal { code: :seq_gap, detail: "the next change is {last_seq + 1}" }
  }

  if @journal.stored_bytes(device.name) >= device.quota {
    fail Refusal { code: :over_quota, detail: "this device has stored all that it may" }
  }

  merged_into = @merged_into(push.change)

  // A rejection is saved and acknowledged too. Otherwise it would block the device's later changes,
  // and a second try could have another outcome.
  outcome = @apply(device, push.change) catch rejection { Outcome.rejected(rejection) }
  version = @journal.append(Entry {
    device: device.name,
    seq: push.seq,
    received_at: now,
    change: push.change,
    outcome,
    merged_into,
  })

  Ack { seq: push.seq, version, outcome }
}

fn State.repeat_ack(self, device: Device, push: Push) -> Ack fails Refusal {
  (version, entry) = @journal.find(device.name, push.seq)
    else panic("the journal has each change up to a device's last")

  // A tablet that was wiped counts from 1 again. It mustn't be told that its new work is saved.
  if entry.change != push.change {
    fail Refusal { code: :seq_reused, detail: "change {push.seq} was a different one" }
  }

  Ack { seq: push.seq, version, outcome: entry.outcome }
}

fn State.apply(edit self, device: Device, change: Change) -> Outcome fails Rejection {
  claim if (old @households).is_valid() { @households.is_valid() }
  claim if (old @households).tracks_vacancies() { @households.tracks_vacancies() }
  claim if (old @forms).is_valid(@journal.version()) { @forms.is_valid(@journal.version() + 1) }

  match change {
    :roster(roster) => :listed(@households.list(roster))
    :split(split) => :moved(@households.split(split))
    :answer(answers) => {
      @check_form(answers.form, answers.base)
      answered = @forms.answer(@aim_edit(answers), device.name, @journal.next_version())
      :answered(Answered { ..answered, aliases: @households.merges.form_aliases(answers.form) })
    }
    :resolve(resolution) => {
      if device.role is not :supervisor { fail Rejection { reason: :not_a_supervisor } }
      @check_form(resolution.form, resolution.base)
      resolved = @forms.resolve(@aim_resolution(resolution), device.name, @journal.next_version())
      :resolved(Resolved { ..resolved, aliases: @households.merges.form_aliases(resolution.form) })
    }
    :merge(merge) => {
      if device.role is not :supervisor { fail Rejection { reason: :not_a_supervisor } }
      :merged(@merge(merge))
    }
  }
}

// Nothing can fail once the answers have moved, so a merge happens whole or not at all.
fn State.merge(edit self, change: Merge) -> Merged fails Rejection {
  retired = @households.merges.kept(change.duplicate)
  kept = @households.merges.kept(change.into)
  left = @households.home_of(retired) else fail Rejection { reason: :unknown_form }
  if @households.home_of(kept) is none { fail Rejection { reason: :unknown_form } }
  if retired == kept { fail Rejection { reason: :same_person } }

  Transfer { answers, conflicts } = @forms.merge(retired.form(), kept.form())
  @households.merge(retired, kept, @journal.next_version())
  Merged { retired, kept, left, answers, conflicts }
}

fn State.merged_into(self, change: Change) -> PersonId? {
  @households.merges.merged_into(try change.form())
}

// An edit as it's applied, which is to the kept form and with a base that can be trusted.
fn State.aim_edit(self, change: Edit) -> Edit {
  merges = @households.merges
  Edit {
    ..change,
    form: merges.kept_form(change.form),
    base: merges.trusted_base(change.form, change.base),
  }
}

fn State.aim_resolution(self, change: Resolution) -> Resolution {
  merges = @households.merges
  Resolution {
    ..change,
    form: merges.kept_form(change.form),
    base: merges.trusted_base(change.form, change.base),
  }
}

// This and `add_vacancies` are for data that an older server saved.
pub fn State.add_digests(edit self, count: Int) {
  claim identical(@households, old @households) and identical(@forms, old @forms)
  claim @journal.has_entries_of(old @journal)
  claim if (old self).is_valid() { @is_valid() }
  claim if (old @journal).is_chained() { @journal.is_chained() }

  for _ in 0..count { @journal.add_digest() }
}

pub fn State.add_vacancies(edit self, vacant: [HouseholdId]) {
  claim identical(@forms, old @forms) and identical(@journal, old @journal)
  claim @households.has_rows_of(old @households)

  for household in vacant { @households.update_vacancy(household) }
}

pub fn State.has_form(self, form: FormId) -> Bool {
  claim result
    == ((any id: HouseholdId { form == id.form() and @households.has(id) })
      or any id: PersonId { form == id.form() and @households.locate(id) is not none })

  match ids.subject(form) {
    :household(id) => @households.has(id)
    :person(id) => @households.locate(id) is not none
  }
}

// Why a form can't be edited from that base, or none if it can.
spec fn State.bar_to_edit(self, form: FormId, base: Int) -> Reason? {
  if not @has_form(form) { return :unknown_form }
  if base > @journal.version() { return :future_base }
  none
}

spec fn State.bar_to_resolve(self, device: Device, change: Resolution) -> Reason? {
  if device.role is not :supervisor { return :not_a_supervisor }
  @bar_to_edit(change.form, change.base) else @forms.bar_to_resolve(change, device.name)
}

fn State.check_form(self, form: FormId, base: Version) fails Rejection {
  if not @has_form(form) { fail Rejection { reason: :unknown_form } }

  // Such a base would count answers as seen that the device can't have pulled.
  if base > @journal.version() { fail Rejection { reason: :future_base } }
}
