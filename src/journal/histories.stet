// Which changes are in the history of each form.
part of journal

// Whether this belongs in a form's history. A person's has a roster or a split only if it housed
// them, under any of their ids.
pub spec fn Entry.concerns(self, form: FormId) -> Bool {
  match @change {
    :roster(roster) => form == roster.household.form()
      or (@outcome is :listed(listed) and any person in listed.added { form == person.form() })
    :split(split) => form == split.from.form()
      or form == split.into.form()
      or (@outcome is :moved(moved)
        and any id in split.people { form == (moved.aliases.get(id) else id).form() })
    :answer(answers) => form == (@merged_into?.form() else answers.form)
    :resolve(resolution) => form == (@merged_into?.form() else resolution.form)
    :merge(_) => @outcome is :merged(merged)
      and (form == merged.retired.form()
        or form == merged.kept.form()
        or form == merged.left.form())
  }
}

fn Entry.forms(self) -> List<FormId> {
  claim every form: FormId { result.has(form) == @concerns(form) }

  var forms = List<FormId>()
  match @change {
    :roster(roster) => {
      forms.push(roster.household.form())
      if @outcome is :listed(listed) { forms += listed.added.map(person => person.form()) }
    }
    :split(split) => {
      forms += [split.from.form(), split.into.form()]
      if @outcome is :moved(moved) {
        forms += split.people.map(id => (moved.aliases.get(id) else id).form())
      }
    }
    :answer(answers) => forms.push(@merged_into?.form() else answers.form)
    :resolve(resolution) => forms.push(@merged_into?.form() else resolution.form)
    :merge(_) => if @outcome is :merged(merged) {
      forms += [merged.retired.form(), merged.kept.form(), merged.left.form()]
    }
  }

  forms
}

// Whether there's a change with that version, in the history of `form` or else of the whole census.
pub spec fn Journal.has_in_history(self, form: FormId?, version: Version) -> Bool {
  @entry(version) is some(entry) and if form is some(id) { entry.concerns(id) } else { true }
}

// The first `limit` versions after `since` in that history.
pub fn Journal.versions_after(self, since: Version, form: FormId?, limit: Size) -> List<Version> {
  claim result.size <= limit
  claim every j in 0..result.size {
    every i in 0..j { result[i] < result[j] }
  }

  claim every version: Version {
    if result.has(version) { version > since and @has_in_history(form, version) }
  }

  claim every version: Version {
    if version > since and @has_in_history(form, version) and not result.has(version) {
      result.size == limit and every listed in result { listed < version }
    }
  }

  match form {
    none => @entries.all().after(since).limit(limit).keys()
    some(id) => @history_after(since, id).limit(limit).keys()
  }
}

fn Journal.history_after(
  self,
  since: Version,
  form: FormId,
) -> store.Iter<Version, Entry, store.InMemory, store.ByIndex<Version>> {
  claim every version: Version {
    result.plan.rows.has(version) == (version > since and @has_in_history(form, version))
  }

  @entries.all_with_key(it => it.form, form).after(since)
}
