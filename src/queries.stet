// The requests that only read. Each reply comes from one version of the census.
import bytes
import ./devices { Device }
import ./ids { Version }
import ./journal { Entry, Journal }
import ./protocol {
  Conflict, Conflicts, Delta, Deltas, Form, FormQuestion, ListConflicts, Pull, ReadForm, ReadTotals,
  Refusal, Totals,
}
import ./question { disagree }
import ./state { State }

// A page ends at whichever of these comes first, but always has room for one item.
const max_page_items = 200
const max_page_bytes = 128 << 10

pub fn pull(state: State, request: Pull) -> Deltas fails Refusal {
  spec journal = state.journal

  claim succeeds == (request.since <= journal.version())
  claim if succeeds { journal.is_mark_of(result.mark, result.through) }

  // Each delta is a change as it was saved. They're in order, so none is repeated.
  claim if succeeds {
    every delta in result.deltas {
      is_asked_for(journal, request, delta.version)
        and journal.entry(delta.version) is some(entry)
        and shows(delta, entry)
    }
  }

  claim if succeeds {
    every j in 0..result.deltas.size {
      every i in 0..j { result.deltas[i].version < result.deltas[j].version }
    }
  }

  // Nothing is left out up to `through`, and nothing comes that the next pull would bring again.
  claim if succeeds and journal.is_valid() {
    every version: Version {
      result.deltas.any(delta => delta.version == version)
        == (request.since < version <= result.through and is_asked_for(journal, request, version))
    }
  }

  // Each page gets further, and the last reaches the latest version. None goes past that, so no
  // later change can fall behind a tablet's `through`.
  claim if succeeds and journal.is_valid() {
    if result.more {
      request.since < result.through < journal.version()
    } else {
      result.through == journal.version()
    }
  }

  latest = state.journal.version()
  if request.since > latest {
    fail Refusal { code: :future_version, detail: "the latest version is {latest}" }
  }

  // This doesn't use the store's `page`, since a proof can't tell which rows that leaves out.
  var deltas = List<Delta>(), page_bytes = 0, through = request.since
  loop {
    // Between batches, the page has all that was asked for up to `through`.
    invariant is_page_through(journal, request, deltas, through)
    invariant deltas.size <= max_page_items and (deltas.size > 0 or page_bytes == 0)

    // An area's changes may be far apart, so this looks no further ahead than the page has come.
    limit = deltas.size + 1
    versions = asked_for(state.journal, request, through, limit)
    spec start = through
    for done, version in versions {
      invariant is_page_through(journal, request, deltas, through)
      invariant deltas.size <= max_page_items and (deltas.size > 0 or page_bytes == 0)
      invariant through == if done == 0 { start } else { versions[done - 1] }

      if deltas.size == max_page_items or page_bytes >= max_page_bytes {
        prove versions.has(version) and through < version
        return Deltas { deltas, through, mark: state.journal.mark(through), more: true }
      }

      Entry { device, seq, received_at, change, outcome, .. } =
        state.journal.get(version) else panic("the journal has each version that it lists")
      delta = Delta { version, device, seq, received_at, change, outcome }
      page_bytes += bytes.memory_size(delta) else panic("a delta can be measured")
      deltas.push(delta)
      through = version
    }

    if versions.size < limit {
      prove every version in versions { version <= through }
      prove every version: Version {
        if version > through { not is_asked_for(journal, request, version) }
      }

      return Deltas { deltas, through: latest, mark: state.journal.mark(latest), more: false }
    }
  }
}

// Whether a change is in the area, the form or the census that's being pulled.
spec fn is_asked_for(journal: Journal, request: Pull, version: Version) -> Bool {
  match request.prefix {
    none => journal.has_in_history(request.form, version)
    some(prefix) => journal.has_in_area(prefix, version)
  }
}

// Whether `deltas` has just those changes, in order, and `through` is where it has got to.
spec fn is_page_through(
  journal: Journal,
  request: Pull,
  deltas: [Delta],
  through: Version,
) -> Bool {
  (if deltas.is_empty() { through == request.since } else { through > request.since })
    and (every delta in deltas {
      journal.entry(delta.version) is some(entry) and shows(delta, entry)
    })
    and (every j in 0..deltas.size {
      every i in 0..j { deltas[i].version < deltas[j].version }
    })
    and every version: Version {
      deltas.any(delta => delta.version == version)
        == (request.since < version <= through and is_asked_for(journal, request, version))
    }
}

// The first `limit` of them after `since`.
fn asked_for(journal: Journal, request: Pull, since: Version, limit: Size) -> List<Version> {
  match request.prefix {
    none => journal.versions_after(since, request.form, limit)
    some(prefix) => journal.area_after(since, prefix, limit)
  }
}

spec fn shows(delta: Delta, entry: Entry) -> Bool {
  (delta.device, delta.seq, delta.received_at) == (entry.device, entry.seq, entry.received_at)
    and identical(delta.change, entry.change)
    and identical(delta.outcome, entry.outcome)
}

pub fn form(state: State, request: ReadForm) -> Form fails Refusal {
  claim succeeds == state.has_form(request.form)
  claim if succeeds { result.version == state.journal.version() }
  claim if succeeds { state.journal.is_mark_of(result.mark, result.version) }

  // A question is shown with all of its answers, and as a conflict exactly when they differ.
  claim if succeeds {
    every shown in result.questions {
      shown.answers
          == state.forms.question(
            state.households.merges.kept_form(request.form),
            shown.question,
          ).answers
        and shown.is_conflict == disagree(shown.answers)
    }
  }

  claim if succeeds {
    match ids.subject(request.form) {
      :household(id) =>
        result.occupants is some(occupants) and occupants == state.households.occupants(id)
      :person(id) => result.household == state.households.locate(id)
    }
  }

  claim if succeeds {
    result.merged_into == state.households.merges.merged_into(request.form)
  }

  if not state.has_form(request.form) {
    fail Refusal { code: :unknown_form, detail: "there's no {request.form}" }
  }

  merges = state.households.merges
  page = state.forms.questions_of(merges.kept_form(request.form)).page(
    request.cursor,
    max_page_items,
    ((_, id), question) => FormQuestion {
      question: id,
      is_conflict: question.is_conflict(),
      answers: question.answers,
    },
    max_page_bytes,
  )
  version = state.journal.version()
  var reply = Form {
    version,
    mark: state.journal.mark(version),
    merged_into: merges.merged_into(request.form),
    questions: page.items,
    next: page.next,
  }

  match ids.subject(request.form) {
    :household(id) => reply.occupants = state.households.occupants(id)
    :person(id) => reply.household = state.households.locate(id)
  }

  reply
}

// ## For supervisors

fn check_supervisor(device: Device) fails Refusal {
  if device.role is not :supervisor {
    fail Refusal { code: :forbidden, detail: "this is for supervisors" }
  }
}

pub fn conflicts(state: State, device: Device, request: ListConflicts) -> Conflicts fails Refusal {
  claim succeeds == (device.role is :supervisor)
  claim if succeeds { result.version == state.journal.version() }
  claim if succeeds { state.journal.is_mark_of(result.mark, result.version) }

  // A supervisor is shown every side of a conflict, so a resolution discards none that was hidden.
  claim if succeeds {
    every shown in result.conflicts {
      shown.answers == state.forms.question(shown.form, shown.question).answers
        and disagree(shown.answers)
    }
  }

  check_supervisor(device)
  page = state.forms.conflicts().page(
    request.cursor,
    max_page_items,
    ((form, id), question) => Conflict { form, question: id, answers: question.answers },
    max_page_bytes,
  )
  version = state.journal.version()
  Conflicts { version, mark: state.journal.mark(version), conflicts: page.items, next: page.next }
}

pub fn totals(state: State, device: Device, request: ReadTotals) -> Totals fails Refusal {
  claim succeeds == (device.role is :supervisor)
  claim if succeeds {
    result.version == state.journal.version()
      and state.households.is_counted_by(request.prefix, result.households, result.people)
  }

  claim if succeeds and state.households.tracks_vacancies() {
    state.households.is_vacant_count(request.prefix, result.vacant)
  }

  check_supervisor(device)
  count = state.households.count(request.prefix)
  Totals {
    version: state.journal.version(),
    households: count.households,
    vacant: count.vacant,
    people: count.people,
  }
}
