// A supervisor's merge of two people.
part of state

// Nothing can fail once the answers have moved, so a merge happens whole or not at all.
fn State.merge(edit self, device: Device, change: Merge) -> Merged fails Rejection {
  spec before = old self

  claim if succeeds { @has_merged(before, change, @journal.next_version(), result) }
  claim if fails { identical(self, before) }
  claim if before.households.is_valid() { @households.is_valid() }
  claim if before.households.tracks_vacancies() { @households.tracks_vacancies() }
  claim every latest: Int {
    if before.forms.is_valid(latest) { @forms.is_valid(latest) }
  }

  if device.role is not :supervisor { fail Rejection { reason: :not_a_supervisor } }

  retired = @households.merges.kept(change.duplicate)
  kept = @households.merges.kept(change.into)
  left = @households.home_of(retired) else fail Rejection { reason: :unknown_form }
  if @households.home_of(kept) is none { fail Rejection { reason: :unknown_form } }
  if retired == kept { fail Rejection { reason: :same_person } }

  Transfer { answers, conflicts } = @forms.merge(retired.form(), kept.form())
  @households.merge(retired, kept, @journal.next_version())
  Merged { retired, kept, left, answers, conflicts }
}

// Why a device can't merge two people, or none if it can.
spec fn State.bar_to_merge(self, device: Device, change: Merge) -> Reason? {
  if device.role is not :supervisor { return :not_a_supervisor }
  if @households.locate(change.duplicate) is none or @households.locate(change.into) is none {
    return :unknown_form
  }

  retired = @households.merges.kept(change.duplicate)
  if retired == @households.merges.kept(change.into) { return :same_person }
  if @forms.answer_count(retired.form()) > max_merged_answers { return :form_too_large }
  none
}

// Whether this is `before` with the duplicate's ids and answers given to the kept person, and the
// duplicate out of their household, as `outcome` says.
spec fn State.has_merged(
  self,
  before: State,
  change: Merge,
  version: Version,
  outcome: Merged,
) -> Bool {
  Merged { retired, kept, left, answers, conflicts } = outcome
  retired == before.households.merges.kept(change.duplicate)
    and kept == before.households.merges.kept(change.into)
    and before.households.home_of(retired) == left
    and @households.has_removed(before.households, retired)
    and @forms.has_moved(before.forms, retired.form(), kept.form(), answers, conflicts)
    and if before.households.is_valid() {
      @households.merges.has_retired(before.households.merges, retired, kept, version)
    }
}

// A question as it's shown under any of a person's ids.
spec fn State.question_of(self, person: PersonId, id: QuestionId) -> Question {
  @forms.question(@households.merges.kept(person).form(), id)
}
