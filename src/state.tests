// Tablets edit offline, upload, lose acknowledgments and download, in a random order. After each
// step the server has to agree with a plain model, and so does a tablet that has just downloaded.
import random
import ./changes { Edit, Resolution, Roster, Split }
import ./ids { HouseholdId, PersonId, QuestionId }
import ./protocol { Delta, ListConflicts, Pull, ReadForm, ReadTotals }
import ./queries
import ./question { Value }

// With so few of each, steps often collide.
const houses: List<HouseholdId> = [HouseholdId("h1"), HouseholdId("h10"), HouseholdId("h2")]
const areas: List<ids.Id> = ["g", "h", "h1", "h10", "h100", "h2", "i"]
const people: List<PersonId> = [PersonId("al"), PersonId("bea"), PersonId("cy"), PersonId("dot")]
const some_forms: List<FormId> = ["household:h1", "person:al"]
const questions: List<QuestionId> = [QuestionId("a"), QuestionId("b")]
const values: List<Value> = ["", "yes", "no"]

// ## The model
// It knows nothing of bases. Each change comes with the set of those that its author had seen.

type Label = (Text, Int)  // A device, and its number for a change.

data Given { form: FormId, question: QuestionId, value: Text, label: Label }

data Census {
  houses: Set<HouseholdId> = Set(),
  homes: Map<PersonId, HouseholdId> = Map(),
  answers: List<Given> = [],
}

fn Census.given(self, form: FormId, question: QuestionId) -> List<Given> {
  @answers.filter(given => given.form == form and given.question == question)
}

fn Census.disagrees(self, form: FormId, question: QuestionId) -> Bool {
  Set.of(@given(form, question).map(given => given.value)).size > 1
}

fn Census.knows(self, form: FormId) -> Bool {
  @houses.any(id => form == "household:{id}") or @homes.any((id, _) => form == "person:{id}")
}

fn Census.is_vacant(self, house: HouseholdId) -> Bool { not @homes.any((_, home) => home == house) }

// Returns whether the change is accepted.
fn Census.apply(edit self, change: Change, label: Label, seen: Set<Label>) -> Bool {
  match change {
    :roster(roster) => {
      @houses.add(roster.household)
      for person in roster.people { _ = @homes.get_or_insert(person, roster.household) }
    }
    :split(split) => {
      if not split.people.all(person => @homes.get(person) == split.from) { return false }
      @houses.add(split.into)
      for person in split.people { @homes[person] = split.into }
    }
    :answer(Edit { form, answers, .. }) => {
      if not @knows(form) { return false }
      for question, value in answers {
        is_disputed = @disagrees(form, question)
        gone = @given(form, question).filter(given => if is_disputed {
          given.label.0 == label.0
        } else {
          seen.has(given.label)
        })

        @answers.retain(given => not gone.has(given))
        @answers.push(Given { form, question, value, label })
      }
    }
    :resolve(Resolution { form, question, value, .. }) => {
      sides = @given(form, question)
      if label.0 != "sue" or not @disagrees(form, question) { return false }
      if not sides.all(given => seen.has(given.label)) { return false }
      @answers.retain(given => not sides.has(given))
      @answers.push(Given { form, question, value, label })
    }
  }

  true
}

// ## A tablet

data Unsent { push: Push, seen: Set<Label> }

data Tablet {
  device: Device,
  outbox: List<Unsent> = [],
  made: Int = 0,
  seen: Set<Label> = Set(),
  through: Version = 0,
  replica: Census = Census {},
  labels: Map<Int, Label> = Map(),  // Which change each version was.
}

fn pick<T: Copy>(edit rng: random.Rng, choices: [T]) -> T { choices[rng.below(choices.size)] }

fn Tablet.make_change(edit self, edit rng: random.Rng) {
  chosen = Set.of(List.filled_by(1 + rng.below(2), _ => pick(edit rng, people)))
  at = rng.below(3)
  (form, question) = (pick(edit rng, some_forms), pick(edit rng, questions))
  change: Change = match rng.below(6) {
    0 => :roster(Roster { household: houses[at], people: chosen })
    1 => :split(Split {
      from: houses[at],
      into: houses[(at + 1 + rng.below(2)) % 3],
      people: chosen,
    })
    2 => :resolve(Resolution { form, base: @through, question, value: pick(edit rng, values) })
    else => {
      var answers = Map<QuestionId, Value>()
      for id in [question, pick(edit rng, questions)] { answers[id] = pick(edit rng, values) }
      :answer(Edit { form, base: @through, answers })
    }
  }

  @made += 1
  @outbox.push(Unsent { push: Push { seq: @made, change }, seen: @seen })
  @seen.add((@device.name, @made))
}

// Follows a delta as PROTOCOL.md says to, with no merging of its own.
fn Tablet.follow(edit self, delta: Delta) {
  label = (delta.device, Int(delta.seq))
  @labels[delta.version] = label
  @seen.add(label)
  match (delta.change, delta.outcome) {
    (:roster(roster), :listed(listed)) => @place(listed.added, roster.household)
    (:split(split), :moved(_)) => @place(split.people.keys(), split.into)
    (:answer(Edit { form, answers, .. }), :answered(answered)) => for question, value in answers {
      @replace(answered.replaced.get(question) else [], Given { form, question, value, label })
    }
    (:resolve(Resolution { form, question, value, .. }), :resolved(resolved)) =>
      @replace(resolved.replaced, Given { form, question, value, label })
    else => expect delta.outcome is :rejected(_)
  }
}

fn Tablet.place(edit self, arrivals: [PersonId], home: HouseholdId) {
  @replica.houses.add(home)
  for person in arrivals { @replica.homes[person] = home }
}

fn Tablet.replace(edit self, versions: [Version], new: Given) {
  labels = versions.map(version => @labels[version])
  gone = @replica.given(new.form, new.question).filter(given => labels.has(given.label))
  @replica.answers.retain(given => not gone.has(given))
  @replica.answers.push(new)
}

// ## Running them together

fn device(name: Str) -> Device {
  Device { name, role: if name == "sue" { :supervisor } else { :enumerator }, quota: 1 << 30 }
}

fn expect_agreement(state: State, model: Census) {
  totals = queries.totals(state, device("sue"), ReadTotals { prefix: none })
  expect (totals.households, totals.people) == (model.houses.size, model.homes.size)
  expect totals.vacant == model.houses.count(id => model.is_vacant(id))
  for area in areas {
    part = queries.totals(state, device("sue"), ReadTotals { prefix: HouseholdId(area) })
    expect part.households == model.houses.count(id => "{id}".starts_with(area))
    expect part.vacant == model.houses.count(id => "{id}".starts_with(area) and model.is_vacant(id))
    expect part.people == model.homes.count((_, home) => "{home}".starts_with(area))
  }

  for house in model.houses {
    shown = queries.form(state, ReadForm { form: "household:{house}" }).occupants
    expect shown == people.filter(person => model.homes.get(person) == house)
  }

  var disputed = List<(Text, QuestionId)>()
  for form in some_forms.filter(form => model.knows(form)) {
    shown = queries.form(state, ReadForm { form }).questions
    for question in questions {
      answers = shown.first_where(row => row.question == question)?.answers else []
      expect answers.map(answer => "{answer.device}={answer.value}")
        == model.given(form, question).map(given => "{given.label.0}={given.value}")
      if model.disagrees(form, question) { disputed.push((form, question)) }
    }
  }

  listed = queries.conflicts(state, device("sue"), ListConflicts {}).conflicts
  expect listed.map(conflict => (Text(conflict.form), conflict.question)) == disputed
}

// Returns the outcome of each change that was uploaded.
fn run_field_work(seed: u64) -> List<Outcome> {
  var rng = random.new(seed), state = State {}, model = Census {}, acks = Map<Label, Ack>()
  var tablets = ["ann", "bo", "sue"].map(name => Tablet { device: device(name) })
  for _ in 0..200 {
    edit tablet = tablets[rng.below(tablets.size)]
    match rng.below(6) {
      0 | 1 => tablet.make_change(edit rng)
      2 => {
        page = queries.pull(state, Pull { since: tablet.through, form: none })
        for delta in page.deltas { tablet.follow(delta) }
        tablet.through = page.through
        expect tablet.replica == model
      }
      else => if tablet.outbox.first() is some(unsent) {
        label = (tablet.device.name, Int(unsent.push.seq))
        ack = state.receive(tablet.device, unsent.push, Moment.epoch())
        if not acks.has(label) {
          expect model.apply(unsent.push.change, label, unsent.seen)
            == (ack.outcome is not :rejected(_))
          acks[label] = ack
        }

        expect ack == acks[label] and state.journal.version() == acks.size
        if rng.below(4) > 0 { tablet.outbox.remove(0) }  // Otherwise the acknowledgment is lost.
        expect_agreement(state, model)
      }
    }
  }

  acks.map((_, ack) => ack.outcome)
}

test "the server and each tablet agree with a plain model" (seed: u64) { _ = run_field_work(seed) }

test "random field work reaches the outcomes that matter" {
  outcomes = List.filled_by(20, seed => run_field_work(u64(seed))).flat_map(run => run)
  expect outcomes.any(outcome => outcome is :moved(_))
  expect outcomes.any(outcome => outcome is :resolved(_))
  expect outcomes.any(outcome => outcome is :listed(listed) and not listed.elsewhere.is_empty())
  for reason in [changes.Reason.not_an_occupant, :no_conflict, :unseen_answer] {
    expect outcomes.has(:rejected(Rejection { reason }))
  }
}

// ## Pages
// Random field work is too short to fill one.

fn upload(edit state: State, change: Change) {
  push = Push { seq: state.journal.next_version(), change }
  expect state.receive(device("ann"), push, Moment.epoch()).outcome is not :rejected(_)
}

fn with_people() -> State {
  var state = State {}
  upload(edit state, :roster(Roster { household: houses[0], people: Set.of(people) }))
  state
}

fn answer(form: FormId, count: Size, value: Value) -> Change {
  answers = Map.of_pairs(List.filled_by(count, i => (QuestionId("q{i}"), copy value)))
  :answer(Edit { form, base: 0, answers })
}

// Pulls from the start until there's no more, and returns the versions on each page.
fn pages(state: State, form: FormId?) -> List<List<Int>> {
  var found = List<List<Int>>(), since: Version = 0
  loop {
    page = queries.pull(state, Pull { since, form })
    found.push(page.deltas.map(delta => Int(delta.version)))
    since = page.through
    if not page.more { return found }
  }
}

test "small deltas come 200 to a page, and a full last page has no empty one after it" {
  (count, sizes) =
    each<(Int, List<Int>)>((199, [199]), (200, [200]), (201, [200, 1]), (400, [200, 200]))
  var state = with_people()
  for _ in 1..count {
    upload(edit state, :roster(Roster { household: houses[0], people: Set() }))
  }

  found = pages(state, each<FormId?>(none, "household:h1"))
  expect found.map(page => page.size) == sizes
  expect found.flat_map(page => page) == List.filled_by(count, i => i + 1)
}

test "a form's pages step over the changes to other forms" {
  var state = with_people()
  for _ in 0..250 {
    upload(edit state, answer("person:al", 1, ""))
    upload(edit state, answer("person:bea", 1, ""))
  }

  found = pages(state, "person:al")
  expect found.size == 2
  expect found.flat_map(page => page) == [1] + List.filled_by(250, i => 2 * i + 2)
}

test "a delta that's larger than a page ends one, and doesn't stop the download" {
  var state = with_people()
  for _ in 0..2 {
    upload(edit state, answer("person:al", 200, "x".repeat(1_024)))
  }

  upload(edit state, answer("person:al", 1, ""))
  expect pages(state, each<FormId?>(none, "person:al")) == [[1, 2], [3], [4]]
}

// ## Retired ids

fn send(edit state: State, name: Str, change: Change) -> Outcome {
  push = Push { seq: state.journal.last_seq(name) + 1, change }
  state.receive(device(name), push, Moment.epoch()).outcome
}

fn age(form: FormId, base: Version, value: Value) -> Change {
  :answer(Edit { form, base, answers: Map.of_pairs([(QuestionId("age"), copy value)]) })
}

fn ages(state: State, form: FormId) -> List<Text> {
  queries.form(state, ReadForm { form }).questions[0].answers.map(given => Text(given.value))
}

// Ann gives Al's age in version 2, and Bea is merged into Al in version 3.
fn with_merge() -> State {
  var state = with_people()
  upload(edit state, age("person:al", 1, "30"))
  upload(edit state, :roster(Roster { household: houses[0], people: Set() }))
  state.households.merge(people[1], people[0], 3)
  state
}

test "an answer replaces another device's only if it names the kept id and has seen the merge" {
  (form, base, left) = each<(FormId, Version, List<Text>)>(
    ("person:al", 2, ["30", "31"]),
    ("person:al", 3, ["31"]),
    ("person:bea", 2, ["30", "31"]),
    ("person:bea", 3, ["30", "31"]),
  )
  var state = with_merge()
  :answered(answered) = send(edit state, "bo", age(form, base, "31")) else panic("it's accepted")
  expect answered.aliases.keys() == people[1..2].filter(id => id.form() == form)
  expect ages(state, "person:al") == left and ages(state, "person:bea") == left
}

test "an edit of a retired id is in the kept id's history, even if it's rejected" {
  var state = with_merge()
  _ = send(edit state, "bo", age("person:bea", 3, "31"))
  expect send(edit state, "bo", age("person:bea", 9, "32"))
    == :rejected(Rejection { reason: :future_base })

  resolution = Resolution { form: "person:bea", base: 5, question: QuestionId("age"), value: "30" }
  expect send(edit state, "sue", :resolve(resolution))
    == :rejected(Rejection { reason: :unseen_answer })
  expect pages(state, "person:al")[0].last_items(3) == [4, 5, 6]
  expect pages(state, "person:bea")[0].all(version => version <= 3)
}
