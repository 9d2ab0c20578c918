// Answers and resolutions, which both edit a form.
part of state

// ## Applying them

fn State.answer(edit self, device: Device, change: Edit) -> Answered fails Rejection {
  @check_form(change.form, change.base)
  Aim { form, base } = @aim(change.form, change.base)
  answered = @forms.answer(Edit { ..change, form, base }, device.name, @journal.next_version())
  Answered { ..answered, aliases: @households.merges.form_aliases(change.form) }
}

fn State.resolve(edit self, device: Device, change: Resolution) -> Resolved fails Rejection {
  if device.role is not :supervisor { fail Rejection { reason: :not_a_supervisor } }
  @check_form(change.form, change.base)
  Aim { form, base } = @aim(change.form, change.base)
  resolved =
    @forms.resolve(Resolution { ..change, form, base }, device.name, @journal.next_version())
  Resolved { ..resolved, aliases: @households.merges.form_aliases(change.form) }
}

// ## What bars them

pub fn State.has_form(self, form: FormId) -> Bool {
  claim result
    == ((any id: HouseholdId { form == id.form() and @households.has(id) })
      or any id: PersonId { form == id.form() and @households.locate(id) is not none })

  match ids.subject(form) {
    :household(id) => @households.has(id)
    :person(id) => @households.locate(id) is not none
  }
}

fn State.check_form(self, form: FormId, base: Version) fails Rejection {
  if not @has_form(form) { fail Rejection { reason: :unknown_form } }

  // Such a base would count answers as seen that the device can't have pulled.
  if base > @journal.version() { fail Rejection { reason: :future_base } }
}

// Why a form can't be edited from that base, or none if it can.
spec fn State.bar_to_edit(self, form: FormId, base: Int) -> Reason? {
  if not @has_form(form) { return :unknown_form }
  if base > @journal.version() { return :future_base }
  none
}

// Why a device can't resolve a question, or none if it can.
spec fn State.bar_to_resolve(self, device: Device, change: Resolution) -> Reason? {
  if device.role is not :supervisor { return :not_a_supervisor }
  Aim { form, base } = @aim(change.form, change.base)
  @bar_to_edit(change.form, change.base)
    else @forms.bar_to_resolve(Resolution { ..change, form, base }, device.name)
}

// ## Editing someone who has been merged

// The form that an edit goes to, which is the kept one, and the base that it can be trusted with.
data Aim { form: FormId, base: Version }

fn State.aim(self, form: FormId, base: Version) -> Aim {
  claim if @misses_merge(form, base) { result.base == 0 } else { result == Aim { form, base } }

  merges = @households.merges
  Aim { form: merges.kept_form(form), base: merges.trusted_base(form, base) }
}

// Whether this is a retired id's form, or that of someone who has had a merge since `base`.
spec fn State.misses_merge(self, form: FormId, base: Int) -> Bool {
  merges = @households.merges
  any id: PersonId {
    form == id.form() and (merges.kept(id) != id or base < merges.merged_at(id))
  }
}

// The kept id, if this is an edit of a retired one.
fn State.merged_into(self, change: Change) -> PersonId? {
  @households.merges.merged_into(try change.form())
}

// A merge may have put a later answer from this device on the form, which the retry would replace.
fn State.is_stale_retry(self, push: Push) -> Bool {
  claim result
    == (push.read_at is some(version) and any id: PersonId {
      push.change.form() == id.form() and version < @households.merges.merged_at(id)
    })

  push.read_at is some(version)
    and push.change.form() is some(form)
    and ids.subject(form) is :person(id)
    and version < @households.merges.merged_at(id)
}
