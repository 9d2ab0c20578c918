// A supervisor's merge of two people.
part of state

// ## What `State.receive` promises of it

spec fn State.keeps_merge_promises(
  self,
  before: State,
  device: Device,
  change: Merge,
  ack: Ack,
) -> Bool {
  // A merge happens unless something bars it, and then changes those two people and nobody else.
  is_done = match before.bar_to_merge(device, change) {
    none => ack.outcome is :merged(merged) and @has_merged(before, change, ack.version, merged)
    some(reason) => ack.outcome.is_rejected_as(reason)
  }

  // Only a supervisor can merge, and no form changes unless the outcome says that it happened.
  is_allowed = (device.role is :supervisor
      or (identical(@forms, before.forms) and identical(@households, before.households)))
    and (ack.outcome is :merged(_) or identical(@forms, before.forms))

  // A merge is in just three histories, or in none if it's rejected.
  is_in_its_histories = every form: FormId {
    @journal.has_in_history(form, ack.version)
      == (ack.outcome is :merged(merged)
        and (form == merged.retired.form()
          or form == merged.kept.form()
          or form == merged.left.form()))
  }

  is_done
    and is_allowed
    and is_in_its_histories
    and if before.is_valid() { @keeps_every_answer(before) }
}

// Whichever id an answer could be read under before a merge, it still can.
spec fn State.keeps_every_answer(self, before: State) -> Bool {
  every person: PersonId, id: QuestionId {
    every answer in before.question_of(person, id).answers {
      @question_of(person, id).answers.has(answer)
    }
  }
}

// This holds of every kind of change.
spec fn State.keeps_merged_ids_together(self, before: State, change: Change) -> Bool {
  // Nothing but a merge changes whom an id stands for.
  only_merges_merge = change is :merge(_) or identical(@households.merges, before.households.merges)

  // Ids that were merged stay one person, who is counted under one of them and in one household.
  stay_one_person = not before.is_valid() or every first: PersonId, second: PersonId {
    if first != second
        and before.households.merges.kept(first) == before.households.merges.kept(second) {
      @households.merges.kept(first) == @households.merges.kept(second)
        and @households.locate(first) is not none
        and (@households.home_of(first) is none or @households.home_of(second) is none)
    }
  }

  only_merges_merge and stay_one_person
}

// Why a device can't merge two people, or none if it can.
spec fn State.bar_to_merge(self, device: Device, change: Merge) -> Reason? {
  if device.role is not :supervisor { return :not_a_supervisor }
  if @households.locate(change.duplicate) is none or @households.locate(change.into) is none {
    return :unknown_form
  }

  retired = @households.merges.kept(change.duplicate)
  if retired == @households.merges.kept(change.into) { return :same_person }
  if @forms.answer_count(retired.form()) > max_merged_answers { return :form_too_large }
  none
}

// Whether this is `before` with the duplicate's ids and answers given to the kept person, and the
// duplicate out of their household, as `outcome` says.
spec fn State.has_merged(
  self,
  before: State,
  change: Merge,
  version: Version,
  outcome: Merged,
) -> Bool {
  Merged { retired, kept, left, answers, conflicts } = outcome
  retired == before.households.merges.kept(change.duplicate)
    and kept == before.households.merges.kept(change.into)
    and before.households.home_of(retired) == left
    and @households.has_removed(before.households, retired)
    and @forms.has_moved(before.forms, retired.form(), kept.form(), answers, conflicts)
    and if before.households.is_valid() {
      @households.merges.has_retired(before.households.merges, retired, kept, version)
    }
}

// A question as it's shown under any of a person's ids.
spec fn State.question_of(self, person: PersonId, id: QuestionId) -> Question {
  @forms.question(@households.merges.kept(person).form(), id)
}

// ## Applying it

// Nothing can fail once the answers have moved, so a merge happens whole or not at all.
fn State.merge(edit self, device: Device, change: Merge) -> Merged fails Rejection {
  spec before = old self

  claim match before.bar_to_merge(device, change) {
    none => succeeds and @has_merged(before, change, @journal.next_version(), result)
    some(bar) => fails Rejection(rejection) and rejection.reason == bar
  }

  claim if before.is_valid() { @keeps_every_answer(before) }
  claim if fails { identical(self, before) }
  claim if before.households.is_valid() { @households.is_valid() }
  claim if before.households.tracks_vacancies() { @households.tracks_vacancies() }
  claim every latest: Int {
    if before.forms.is_valid(latest) { @forms.is_valid(latest) }
  }

  if device.role is not :supervisor { fail Rejection { reason: :not_a_supervisor } }

  retired = @households.merges.kept(change.duplicate)
  kept = @households.merges.kept(change.into)
  left = @households.home_of(retired) else fail Rejection { reason: :unknown_form }
  if @households.home_of(kept) is none { fail Rejection { reason: :unknown_form } }
  if retired == kept { fail Rejection { reason: :same_person } }

  Transfer { answers, conflicts } = @forms.merge(retired.form(), kept.form())
  @households.merge(retired, kept, @journal.next_version())
  Merged { retired, kept, left, answers, conflicts }
}
