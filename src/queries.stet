// The requests that only read. Each reply comes from one version of the census.
import ./devices { Device }
import ./ids { Version }
import ./journal { Entry }
import ./protocol {
  Conflict, Conflicts, Delta, Deltas, Form, FormQuestion, ListConflicts, Pull, ReadForm, ReadTotals,
  Refusal, Totals,
}
import ./state { State }

// A page ends at whichever of these comes first, but always has room for one item.
const max_page_items = 200
const max_page_bytes = 128 << 10

pub fn pull(state: State, request: Pull) -> Deltas fails Refusal {
  latest = state.journal.version()
  if request.since > latest {
    fail Refusal { code: :future_version, detail: "the latest version is {latest}" }
  }

  page = match request.form {
    none => state.journal.all().after(request.since).page("", max_page_items, delta, max_page_bytes)
    some(form) => state.journal.history_of(form)
      .after(request.since)
      .page("", max_page_items, delta, max_page_bytes)
  }

  deltas = page.items
  more = page.next is not none
  through = if more { deltas[deltas.size - 1].version } else { latest }
  Deltas { deltas, through, more }
}

fn delta(version: Version, entry: Entry) -> Delta? {
  Entry { device, seq, received_at, change, outcome } = entry
  Delta { version, device, seq, received_at, change, outcome }
}

pub fn form(state: State, request: ReadForm) -> Form fails Refusal {
  if not state.has_form(request.form) {
    fail Refusal { code: :unknown_form, detail: "there's no {request.form}" }
  }

  page = state.forms.questions_of(request.form).page(
    request.cursor,
    max_page_items,
    ((_, id), question) => FormQuestion {
      question: id,
      is_conflict: question.is_conflict(),
      answers: question.answers,
    },
    max_page_bytes,
  )
  var reply = Form { version: state.journal.version(), questions: page.items, next: page.next }
  match ids.subject(request.form) {
    :household(id) => reply.occupants = state.households.occupants(id)
    :person(id) => reply.household = state.households.home_of(id)
  }

  reply
}

// ## For supervisors

fn check_supervisor(device: Device) fails Refusal {
  if device.role is not :supervisor {
    fail Refusal { code: :forbidden, detail: "this is for supervisors" }
  }
}

pub fn conflicts(state: State, device: Device, request: ListConflicts) -> Conflicts fails Refusal {
  check_supervisor(device)
  page = state.forms.conflicts().page(
    request.cursor,
    max_page_items,
    ((form, id), question) => Conflict { form, question: id, answers: question.answers },
    max_page_bytes,
  )
  Conflicts { version: state.journal.version(), conflicts: page.items, next: page.next }
}

pub fn totals(state: State, device: Device, request: ReadTotals) -> Totals fails Refusal {
  claim succeeds == (device.role is :supervisor)
  claim if succeeds {
    result.version == state.journal.version()
      and state.households.is_counted_by(request.prefix, result.households, result.people)
  }

  check_supervisor(device)
  count = state.households.count(request.prefix)
  Totals { version: state.journal.version(), households: count.households, people: count.people }
}
