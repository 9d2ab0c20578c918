// All that's stored, and the one path by which a device's change reaches it.
import server/saved_state
import server/store
import ./changes {
  Answered, Change, Edit, Merge, Merged, Outcome, Reason, Rejection, Resolution, Resolved,
  max_merged_answers, max_occupants,
}
import ./devices { Device }
import ./forms { Forms, Transfer }
import ./households { Households, is_in_area }
import ./ids { FormId, HouseholdId, PersonId, QuestionId, Version }
import ./journal { Entry, Journal }
import ./protocol { Ack, Push, Refusal }
import ./question { Question }

part state/edits, state/merging, upgrade/run

pub type State {
  pub readonly households: Households = Households(),
  pub readonly forms: Forms = Forms(),
  pub readonly journal: Journal = Journal(),
}

pub State is store.Tables

pub const database = saved_state.Database<State>.new()

pub State is saved_state.Stored {
  // This runs after every change, and nothing is saved if a rule is broken.
  fn rules(before: State, after: State, edit tx: saved_state.Tx) {
    kept_everyone =
      tx.keeps_rule("everyone stays counted", after.households.keeps_everyone(before.households))
    proved require kept_everyone

    kept_history =
      tx.keeps_rule("history is never rewritten", after.journal.only_grew_since(before.journal))
    proved require kept_history

    proved require if before.is_valid() { after.is_valid() }
  }
}

// What's true of every state that the server can reach. Nothing tests this as the server runs.
pub spec fn State.is_valid(self) -> Bool {
  @households.is_valid() and @journal.is_valid() and @forms.is_valid(@journal.version())
}

pub proof fn new_state_is_valid() {
  claim State {}.is_valid()
  claim State {}.journal.is_chained() and State {}.households.tracks_vacancies()
}

// Applies a device's next change, or repeats the acknowledgment of an earlier one.
pub fn State.receive(edit self, device: Device, push: Push, now: Moment) -> Ack fails Refusal {
  spec before = old self
  spec acked = before.journal.last_seq(device.name)

  claim if before.is_valid() { @is_valid() }
  claim if before.journal.is_chained() { @journal.is_chained() }
  claim if before.households.tracks_vacancies() { @households.tracks_vacancies() }

  // A device's changes are taken in order, with none skipped. The next one always is, given room,
  // unless it's a retry that was made without knowing of a merge.
  claim if succeeds {
    push.seq <= acked + 1 and @journal.last_seq(device.name) == max(acked, push.seq)
  }

  claim if push.seq == acked + 1 {
    succeeds
      == (before.journal.stored_bytes(device.name) < device.quota
        and not before.is_stale_retry(push))
  }

  // A new change is added to the journal, with the very version and outcome that are acknowledged.
  claim if succeeds and push.seq > acked {
    @journal.has_appended(before.journal, result.version, Entry {
      device: device.name,
      seq: push.seq,
      received_at: now,
      change: push.change,
      outcome: result.outcome,
      merged_into: before.merged_into(push.change),
    })
  }

  // No acknowledgment is given, even for a resend, unless the journal has that change and outcome.
  claim if succeeds {
    result.seq == push.seq
      and @journal.entry(result.version) is some(entry)
      and (entry.device, entry.seq) == (device.name, push.seq)
      and entry.change == push.change
      and identical(entry.outcome, result.outcome)
  }

  // A change that's in the journal is always acknowledged again, even over the quota.
  claim every version: Version {
    if push.seq <= acked
        and before.journal.entry(version) is some(entry)
        and (entry.device, entry.seq) == (device.name, push.seq)
        and entry.change == push.change {
      succeeds and result.version == version
    }
  }

  // A resend or a refusal changes nothing, and a rejection only adds to the journal.
  claim if push.seq <= acked or fails { identical(self, before) }
  claim if succeeds and result.outcome is :rejected(_) {
    identical(@households, before.households) and identical(@forms, before.forms)
  }

  // A roster adds its newcomers if there's room, and its outcome says who they were.
  claim if succeeds and push.seq > acked and push.change is :roster(roster) {
    if before.households.can_list(roster) {
      result.outcome is :listed(listed)
        and listed.added == before.households.newcomers(roster)
        and @households.has_settled(before.households, listed.added, roster.household)
        and @households.are_elsewhere(roster, listed.elsewhere)
        and before.households.merges.are_aliases(roster.people.keys(), listed.aliases)
    } else {
      result.outcome.is_rejected_as(:household_full)
    }
  }

  // However many ids fit in a request, its outcome stays small enough to save, send and pull.
  claim if succeeds and push.seq > acked and result.outcome is :listed(listed) {
    listed.added.size <= max_occupants and listed.elsewhere.size <= max_occupants
  }

  // A split happens unless something bars it, and then moves all of its people and nobody else.
  claim if succeeds and push.seq > acked and push.change is :split(split) {
    match before.households.bar_to_split(split) {
      none => result.outcome is :moved(moved)
        and before.households.merges.are_aliases(split.people.keys(), moved.aliases)
        and @households.has_settled(before.households, before.households.movers(split), split.into)
      some(reason) => result.outcome.is_rejected_as(reason)
    }
  }

  // A merge happens unless something bars it, and then changes those two people and nobody else.
  claim if succeeds and push.seq > acked and push.change is :merge(merge) {
    match before.bar_to_merge(device, merge) {
      none =>
        result.outcome is :merged(merged) and @has_merged(before, merge, result.version, merged)
      some(reason) => result.outcome.is_rejected_as(reason)
    }
  }

  // Nothing else changes whom an id stands for.
  claim if push.change is not :merge(_) { identical(@households.merges, before.households.merges) }

  // Ids that were merged stay one person, who is counted under one of them and in one household.
  claim if before.is_valid() {
    every first: PersonId, second: PersonId {
      if first != second
          and before.households.merges.kept(first) == before.households.merges.kept(second) {
        @households.merges.kept(first) == @households.merges.kept(second)
          and @households.locate(first) is not none
          and (@households.home_of(first) is none or @households.home_of(second) is none)
      }
    }
  }

  // Whichever id an answer could be read under before a merge, it still can.
  claim if before.is_valid() and push.change is :merge(_) {
    every person: PersonId, id: QuestionId {
      every answer in before.question_of(person, id).answers {
        @question_of(person, id).answers.has(answer)
      }
    }
  }

  // Nobody leaves a household, except by a split that names them or a merge that retires them.
  claim every person: PersonId {
    if before.households.home_of(person) is some(home) and @households.home_of(person) != home {
      (push.change is :split(split)
          and before.households.movers(split).has(person)
          and split.from == home
          and @households.home_of(person) == split.into)
        or (succeeds and result.outcome is :merged(merged) and merged.retired == person)
    }
  }

  // An edit is accepted if its form exists and its base is real. It then records all of its answers
  // and leaves every other question alone, and its outcome says what was replaced and what
  // conflicts.
  claim if succeeds and push.seq > acked and push.change is :answer(answers) {
    Aim { form, base } = before.aim(answers.form, answers.base)
    match before.bar_to_edit(answers.form, answers.base) {
      none => result.outcome is :answered(answered)
        and @forms.has_answered(
          before.forms,
          Edit { ..answers, form, base },
          device.name,
          result.version,
          answered,
        )
        and before.households.merges.are_form_aliases(answers.form, answered.aliases)
      some(reason) => result.outcome.is_rejected_as(reason)
    }
  }

  // So a tablet that drops the answers whose versions are in `replaced` drops just those that are
  // gone.
  claim if succeeds
      and push.seq > acked
      and before.is_valid()
      and push.change is :answer(answers)
      and result.outcome is :answered(answered) {
    @forms.has_lost_just(
      before.forms,
      before.aim(answers.form, answers.base).form,
      answered.replaced,
    )
  }

  // A resolution happens unless something bars it, and then the supervisor's value is the only one.
  claim if succeeds and push.seq > acked and push.change is :resolve(resolution) {
    Aim { form, base } = before.aim(resolution.form, resolution.base)
    match before.bar_to_resolve(device, resolution) {
      none => result.outcome is :resolved(resolved)
        and @forms.has_resolved(
          before.forms,
          Resolution { ..resolution, form, base },
          device.name,
          result.version,
          resolved,
        )
        and before.households.merges.are_form_aliases(resolution.form, resolved.aliases)
      some(reason) => result.outcome.is_rejected_as(reason)
    }
  }

  // Answers and resolutions move nobody.
  claim if push.change is :answer(_) | :resolve(_) { identical(@households, before.households) }

  // No answer is overwritten by a device that hadn't seen it.
  claim match push.change {
    :answer(answers) => @forms.keeps_unseen(before.forms, device.name, answers.base)
    :resolve(resolution) => @forms.keeps_unseen(before.forms, device.name, resolution.base)
    :roster(_) | :split(_) => identical(@forms, before.forms)
    :merge(_) => (succeeds and result.outcome is :merged(_)) or identical(@forms, before.forms)
  }

  // Nor by one that names a retired id or hasn't pulled the merge, whatever its base.
  claim if push.change is :answer(Edit { form, base, .. }) | :resolve(Resolution { form, base, .. })
      and before.misses_merge(form, base) {
    @forms.keeps_unseen(before.forms, device.name, 0)
  }

  // If an answer differs from one that its device hadn't seen, the question is left in conflict.
  claim if succeeds
      and push.seq > acked
      and result.outcome is not :rejected(_)
      and push.change is :answer(answers) {
    Aim { form, base } = before.aim(answers.form, answers.base)
    @forms.shows_disputes(before.forms, Edit { ..answers, form, base }, device.name)
  }

  // Nothing but a resolution of that very question discards another device's side of a conflict.
  claim if push.change is :roster(_) | :split(_) | :answer(_) {
    @forms.keeps_sides(before.forms, device.name)
  }

  claim if push.change is :resolve(resolution) {
    @forms.differs_only_at(before.forms, before.aim(resolution.form, resolution.base).form, [
      resolution.question,
    ])
  }

  // Only a supervisor can resolve a conflict, or merge.
  claim if push.change is :resolve(_) | :merge(_) and device.role is not :supervisor {
    identical(@forms, before.forms) and identical(@households, before.households)
  }

  // Whatever changes a form is in its history, so a tablet that pulls only that form misses
  // nothing.
  claim every form: FormId, id: QuestionId {
    if @forms.question(form, id) != before.forms.question(form, id) {
      @journal.has_in_history(form, @journal.version())
    }
  }

  claim every person: PersonId {
    if @households.home_of(person) is some(home) and before.households.home_of(person) != home {
      @journal.has_in_history(person.form(), @journal.version())
        and @journal.has_in_history(home.form(), @journal.version())
        and if before.households.home_of(person) is some(left) {
          @journal.has_in_history(left.form(), @journal.version())
        }
    }
  }

  // A merge is in just three histories, or in none if it's rejected.
  claim if succeeds and push.seq > acked and push.change is :merge(_) {
    every form: FormId {
      @journal.has_in_history(form, result.version)
        == (result.outcome is :merged(merged)
          and (form == merged.retired.form()
            or form == merged.kept.form()
            or form == merged.left.form()))
    }
  }

  // A new change belongs to just the areas that PROTOCOL.md says, and no earlier one changes areas.
  claim if succeeds and push.seq > acked {
    every area: HouseholdId {
      @journal.has_in_area(area, result.version)
        == before.belongs(push.change, result.outcome, area)
    }
  }

  claim every area: HouseholdId, version: Version {
    if version <= before.journal.version() {
      @journal.has_in_area(area, version) == before.journal.has_in_area(area, version)
    }
  }

  // So a tablet that pulls only an area is told of everyone who comes or goes, and of every change
  // to the forms of its households and of those who stay in it.
  claim every area: HouseholdId, person: PersonId {
    if @households.home_of(person) != before.households.home_of(person)
        and (before.is_resident(person, area) or @is_resident(person, area)) {
      @journal.has_in_area(area, @journal.version())
    }
  }

  claim every area: HouseholdId, person: PersonId, id: QuestionId {
    if @forms.question(person.form(), id) != before.forms.question(person.form(), id)
        and @is_resident(person, area) {
      @journal.has_in_area(area, @journal.version())
    }
  }

  claim every area: HouseholdId, household: HouseholdId, id: QuestionId {
    if @forms.question(household.form(), id) != before.forms.question(household.form(), id)
        and is_in_area(household, area) {
      @journal.has_in_area(area, @journal.version())
    }
  }

  last_seq = @journal.last_seq(device.name)
  if push.seq <= last_seq { return @repeat_ack(device, push) }
  if push.seq - 1 > last_seq {
    fail Refusal { code: :seq_gap, detail: "the next change is {last_seq + 1}" }
  }

  if @journal.stored_bytes(device.name) >= device.quota {
    fail Refusal { code: :over_quota, detail: "this device has stored all that it may" }
  }

  if @is_stale_retry(push) {
    fail Refusal {
      code: :merged_since,
      detail: "that person has had a merge since you read their form",
    }
  }

  merged_into = @merged_into(push.change)

  // A rejection is saved and acknowledged too. Otherwise it would block the device's later changes,
  // and a second try could have another outcome.
  outcome = @apply(device, push.change) catch rejection { Outcome.rejected(rejection) }
  entry = Entry {
    device: device.name,
    seq: push.seq,
    received_at: now,
    change: push.change,
    outcome,
    merged_into,
  }

  // This only asks about people whom the change didn't move.
  place = entry.place(person => @households.home_of(person))
  version = @journal.append(entry, place)
  Ack { seq: push.seq, version, outcome }
}

fn State.repeat_ack(self, device: Device, push: Push) -> Ack fails Refusal {
  (version, entry) = @journal.find(device.name, push.seq)
    else panic("the journal has each change up to a device's last")

  // A tablet that was wiped counts from 1 again. It mustn't be told that its new work is saved.
  if entry.change != push.change {
    fail Refusal { code: :seq_reused, detail: "change {push.seq} was a different one" }
  }

  Ack { seq: push.seq, version, outcome: entry.outcome }
}

fn State.apply(edit self, device: Device, change: Change) -> Outcome fails Rejection {
  claim if (old @households).is_valid() { @households.is_valid() }
  claim if (old @households).tracks_vacancies() { @households.tracks_vacancies() }
  claim if (old @forms).is_valid(@journal.version()) { @forms.is_valid(@journal.version() + 1) }

  // The journal finds a change's histories from its outcome, so that has to name all that changed.
  claim every form: FormId, id: QuestionId {
    if @forms.question(form, id) != (old @forms).question(form, id) {
      succeeds and match change {
        :answer(answers) => form == ((old self).merged_into(change)?.form() else answers.form)
        :resolve(resolution) =>
          form == ((old self).merged_into(change)?.form() else resolution.form)
        :merge(_) => result is :merged(merged)
          and (form == merged.retired.form() or form == merged.kept.form())
        :roster(_) | :split(_) => false
      }
    }
  }

  claim every person: PersonId {
    if @households.home_of(person) is some(home) and (old @households).home_of(person) != home {
      succeeds and match change {
        :roster(roster) => result is :listed(listed)
          and listed.added.has(person)
          and home == roster.household
          and (old @households).home_of(person) is none
        :split(split) => result is :moved(moved)
          and home == split.into
          and (old @households).home_of(person) == split.from
          and any id in split.people { person == (moved.aliases.get(id) else id) }
        :answer(_) | :resolve(_) | :merge(_) => false
      }
    }
  }

  match change {
    :roster(roster) => :listed(@households.list(roster))
    :split(split) => :moved(@households.split(split))
    :answer(answers) => :answered(@answer(device, answers))
    :resolve(resolution) => :resolved(@resolve(device, resolution))
    :merge(merge) => :merged(@merge(device, merge))
  }
}

// Whether someone is counted under this id in one of an area's households.
spec fn State.is_resident(self, person: PersonId, area: HouseholdId) -> Bool {
  @households.home_of(person) is some(home) and is_in_area(home, area)
}

// Whether a change that arrives now belongs to an area.
spec fn State.belongs(self, change: Change, outcome: Outcome, area: HouseholdId) -> Bool {
  merges = @households.merges
  match change {
    :roster(roster) => is_in_area(roster.household, area)
    :split(split) => is_in_area(split.from, area) or is_in_area(split.into, area)
    :answer(Edit { form, .. }) | :resolve(Resolution { form, .. }) => match ids.subject(form) {
      :household(id) => is_in_area(id, area)
      :person(id) => @is_resident(merges.kept(id), area)
    }
    :merge(merge) => outcome is not :rejected(_)
      and (@is_resident(merges.kept(merge.duplicate), area)
        or @is_resident(merges.kept(merge.into), area))
  }
}
