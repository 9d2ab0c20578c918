// Changes that are given straight to the state. model.tests compares it with a plain model.
import ./changes { Roster }
import ./protocol { Pull, ReadForm }
import ./queries
import ./question { Value }

const al = PersonId("al")
const bea = PersonId("bea")

pub fn empty_state() -> State { State {} }

pub fn device(name: Str) -> Device {
  Device { name, role: if name == "sue" { :supervisor } else { :enumerator }, quota: 1 << 30 }
}

// Gives the state a device's next change, which has to be accepted unless a reason is given.
pub fn send(edit state: State, name: Str, change: Change, rejected_as: Reason? = none) -> Outcome {
  push = Push { seq: state.journal.last_seq(name) + 1, change }
  outcome = state.receive(device(name), push, Moment.epoch()).outcome
  expect rejected_as == if outcome is :rejected(rejection) { some(rejection.reason) } else { none }
  outcome
}

// Ann lists Al, Bea, Cy and Dot in h1, which is version 1.
pub fn with_people() -> State {
  var state = State {}
  people = Set.of([al, bea, PersonId("cy"), PersonId("dot")])
  _ = send(edit state, "ann", :roster(Roster { household: HouseholdId("h1"), people }))
  state
}

// Pulls from the start until there's no more, and returns the versions on each page.
pub fn pages(state: State, form: FormId?, prefix: HouseholdId? = none) -> List<List<Int>> {
  var found = List<List<Int>>(), since: Version = 0
  loop {
    page = queries.pull(state, Pull { since, form, prefix })
    found.push(page.deltas.map(delta => Int(delta.version)))
    since = page.through
    if not page.more { return found }
  }
}

// ## Retired ids

fn age(form: FormId, base: Version, value: Value) -> Change {
  :answer(Edit { form, base, answers: Map.of_pairs([(QuestionId("age"), copy value)]) })
}

fn ages(state: State, form: FormId) -> List<Text> {
  queries.form(state, ReadForm { form }).questions[0].answers.map(given => Text(given.value))
}

// Ann gives Al's age in version 2, and Bea is merged into Al in version 3.
fn with_merge() -> State {
  var state = with_people()
  _ = send(edit state, "ann", age("person:al", 1, "30"))
  expect send(edit state, "sue", :merge(Merge { duplicate: bea, into: al })) is :merged(_)
  state
}

test "an answer replaces another device's only if it names the kept id and has seen the merge" {
  (form, base, left) = each<(FormId, Version, List<Text>)>(
    ("person:al", 2, ["30", "31"]),
    ("person:al", 3, ["31"]),
    ("person:bea", 2, ["30", "31"]),
    ("person:bea", 3, ["30", "31"]),
  )
  var state = with_merge()
  :answered(answered) = send(edit state, "bo", age(form, base, "31")) else panic("it's accepted")
  expect answered.aliases.keys() == [bea].filter(id => id.form() == form)
  expect ages(state, "person:al") == left and ages(state, "person:bea") == left
}

test "an edit of a retired id is in the kept id's history, even if it's rejected" {
  var state = with_merge()
  _ = send(edit state, "bo", age("person:bea", 3, "31"))
  _ = send(edit state, "bo", age("person:bea", 9, "32"), rejected_as: :future_base)

  resolution = Resolution { form: "person:bea", base: 5, question: QuestionId("age"), value: "30" }
  _ = send(edit state, "sue", :resolve(resolution), rejected_as: :unseen_answer)
  expect pages(state, "person:al") == [[1, 2, 3, 4, 5, 6]]
  expect pages(state, "person:bea") == [[1, 3]]
}
