// Answers and resolutions, which both edit a form.
part of state

// ## What `State.receive` promises of them

spec fn State.keeps_answer_promises(
  self,
  before: State,
  device: Device,
  change: Edit,
  ack: Ack,
) -> Bool {
  Aim { form, base } = before.aim(change.form, change.base)
  aimed = Edit { ..change, form, base }

  // An edit is accepted if its form exists and its base is real. It then records all of its answers
  // and leaves every other question alone, and its outcome says what was replaced and what
  // conflicts.
  is_done = match before.bar_to_edit(change.form, change.base) {
    none => ack.outcome is :answered(answered)
      and @forms.has_answered(before.forms, aimed, device.name, ack.version, answered)
      and before.households.merges.are_form_aliases(change.form, answered.aliases)
    some(reason) => ack.outcome.is_rejected_as(reason)
  }

  // So a tablet that drops the answers whose versions are in `replaced` drops just those that are
  // gone.
  names_the_lost = if before.is_valid() and ack.outcome is :answered(answered) {
    @forms.has_lost_just(before.forms, form, answered.replaced)
  } else {
    true
  }

  // If an answer differs from one that its device hadn't seen, the question is left in conflict.
  shows_disputes =
    ack.outcome is :rejected(_) or @forms.shows_disputes(before.forms, aimed, device.name)

  is_done
    and names_the_lost
    and shows_disputes
    and @forms.keeps_sides(before.forms, device.name)
    and @is_harmless_edit(before, device, change.form, change.base)
}

spec fn State.keeps_resolution_promises(
  self,
  before: State,
  device: Device,
  change: Resolution,
  ack: Ack,
) -> Bool {
  Aim { form, base } = before.aim(change.form, change.base)
  aimed = Resolution { ..change, form, base }

  // A resolution happens unless something bars it, and then the supervisor's value is the only one.
  is_done = match before.bar_to_resolve(device, change) {
    none => ack.outcome is :resolved(resolved)
      and @forms.has_resolved(before.forms, aimed, device.name, ack.version, resolved)
      and before.households.merges.are_form_aliases(change.form, resolved.aliases)
    some(reason) => ack.outcome.is_rejected_as(reason)
  }

  // It discards no side of another question's conflict, and none at all unless it's a supervisor's.
  discards_no_more = @forms.differs_only_at(before.forms, form, [change.question])
    and (device.role is :supervisor or identical(@forms, before.forms))

  is_done and discards_no_more and @is_harmless_edit(before, device, change.form, change.base)
}

// An edit of either kind moves nobody, and overwrites no answer that its device hadn't seen. If it
// names a retired id or hasn't pulled the merge, that's every other device's, whatever its base.
spec fn State.is_harmless_edit(
  self,
  before: State,
  device: Device,
  form: FormId,
  base: Version,
) -> Bool {
  identical(@households, before.households)
    and @forms.keeps_unseen(before.forms, device.name, base)
    and if before.misses_merge(form, base) { @forms.keeps_unseen(before.forms, device.name, 0) }
}

// ## Applying them

fn State.answer(edit self, device: Device, change: Edit) -> Answered fails Rejection {
  claim @is_harmless_edit(old self, device, change.form, change.base)
  claim @forms.keeps_sides(old @forms, device.name)

  @check_form(change.form, change.base)
  Aim { form, base } = @aim(change.form, change.base)
  answered = @forms.answer(Edit { ..change, form, base }, device.name, @journal.next_version())
  Answered { ..answered, aliases: @households.merges.form_aliases(change.form) }
}

fn State.resolve(edit self, device: Device, change: Resolution) -> Resolved fails Rejection {
  if device.role is not :supervisor { fail Rejection { reason: :not_a_supervisor } }
  @check_form(change.form, change.base)
  Aim { form, base } = @aim(change.form, change.base)
  resolved =
    @forms.resolve(Resolution { ..change, form, base }, device.name, @journal.next_version())
  Resolved { ..resolved, aliases: @households.merges.form_aliases(change.form) }
}

// ## What bars them

pub fn State.has_form(self, form: FormId) -> Bool {
  claim result
    == ((any id: HouseholdId { form == id.form() and @households.has(id) })
      or any id: PersonId { form == id.form() and @households.locate(id) is not none })

  match ids.subject(form) {
    :household(id) => @households.has(id)
    :person(id) => @households.locate(id) is not none
  }
}

fn State.check_form(self, form: FormId, base: Version) fails Rejection {
  if not @has_form(form) { fail Rejection { reason: :unknown_form } }

  // Such a base would count answers as seen that the device can't have pulled.
  if base > @journal.version() { fail Rejection { reason: :future_base } }
}

// Why a form can't be edited from that base, or none if it can.
spec fn State.bar_to_edit(self, form: FormId, base: Int) -> Reason? {
  if not @has_form(form) { return :unknown_form }
  if base > @journal.version() { return :future_base }
  none
}

// Why a device can't resolve a question, or none if it can.
spec fn State.bar_to_resolve(self, device: Device, change: Resolution) -> Reason? {
  if device.role is not :supervisor { return :not_a_supervisor }
  Aim { form, base } = @aim(change.form, change.base)
  @bar_to_edit(change.form, change.base)
    else @forms.bar_to_resolve(Resolution { ..change, form, base }, device.name)
}

// ## Editing someone who has been merged

// The form that an edit goes to, which is the kept one, and the base that it can be trusted with.
data Aim { form: FormId, base: Version }

fn State.aim(self, form: FormId, base: Version) -> Aim {
  claim if @misses_merge(form, base) { result.base == 0 } else { result == Aim { form, base } }

  merges = @households.merges
  Aim { form: merges.kept_form(form), base: merges.trusted_base(form, base) }
}

// Whether this is a retired id's form, or that of someone who has had a merge since `base`.
spec fn State.misses_merge(self, form: FormId, base: Int) -> Bool {
  merges = @households.merges
  any id: PersonId {
    form == id.form() and (merges.kept(id) != id or base < merges.merged_at(id))
  }
}

// The kept id, if this is an edit of a retired one.
fn State.merged_into(self, change: Change) -> PersonId? {
  @households.merges.merged_into(try change.form())
}

// A merge may have put a later answer from this device on the form, which the retry would replace.
fn State.is_stale_retry(self, push: Push) -> Bool {
  claim result
    == (push.read_at is some(version) and any id: PersonId {
      push.change.form() == id.form() and version < @households.merges.merged_at(id)
    })

  push.read_at is some(version)
    and push.change.form() is some(form)
    and ids.subject(form) is :person(id)
    and version < @households.merges.merged_at(id)
}
