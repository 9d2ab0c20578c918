// Tablets edit offline, upload, lose acknowledgments and download, in a random order. After each
// step the server has to agree with a plain model, and so does a tablet that has just downloaded.
import random
import ./changes { Change, Edit, Merge, Merged, Outcome, Rejection, Resolution, Roster, Split }
import ./devices { Device }
import ./ids { FormId, HouseholdId, PersonId, QuestionId, Version }
import ./journal { Journal }
import ./protocol { Ack, Delta, ListConflicts, Pull, Push, ReadForm, ReadTotals }
import ./queries
import ./question { Value }
import ./state { State, device, empty_state }

// With so few of each, steps often collide.
const houses: List<HouseholdId> = [HouseholdId("h1"), HouseholdId("h10"), HouseholdId("h2")]
const areas: List<ids.Id> = ["g", "h", "h1", "h10", "h100", "h2", "i"]
const people: List<PersonId> = [PersonId("al"), PersonId("bea"), PersonId("cy"), PersonId("dot")]
const some_forms: List<FormId> = ["household:h1", "person:al", "person:bea", "person:cy"]
const questions: List<QuestionId> = [QuestionId("a"), QuestionId("b")]
const values: List<Value> = ["", "yes", "no"]

// ## The model
// It knows nothing of bases. Each change comes with the set of those that its author had pulled.

type Label = (Text, Int)  // A device, and the version of its change.

data Given { form: FormId, question: QuestionId, value: Text, label: Label }

data Census {
  houses: Set<HouseholdId> = Set(),
  homes: Map<PersonId, HouseholdId> = Map(),
  answers: List<Given> = [],
  retired: Map<PersonId, PersonId> = Map(),  // whom each was merged into at the time
  last_merges: Map<FormId, Label> = Map(),
  by_area: Map<Text, List<Int>> = Map(),  // the versions that belong to each
}

fn Census.current(self, id: PersonId) -> PersonId {
  if @retired.get(id) is some(next) { @current(next) } else { id }
}

fn Census.current_form(self, form: FormId) -> FormId {
  id = people.first_where(person => form == "person:{person}") else return form
  "person:{@current(id)}"
}

fn Census.aliases(self, change: Change) -> changes.Aliases {
  named = people.filter(id => match change {
    :roster(Roster { people: ids, .. }) | :split(Split { people: ids, .. }) => ids.has(id)
    :answer(Edit { form, .. }) | :resolve(Resolution { form, .. }) => form == "person:{id}"
    :merge(_) => false
  })

  Map.of(named.filter(id => @retired.has(id)), id => (id, @current(id)))
}

// Whether the author of an edit of `named` counts as having seen an answer.
fn Census.has_seen(self, given: Given, named: FormId, label: Label, pulled: Set<Label>) -> Bool {
  if given.label.0 == label.0 { return true }
  if @current_form(named) != named { return false }
  if @last_merges.get(named) is some(merge) and not pulled.has(merge) { return false }
  pulled.has(given.label)
}

fn Census.given(self, form: FormId, question: QuestionId) -> List<Given> {
  @answers.filter(given => given.form == form and given.question == question)
}

fn Census.disagrees(self, form: FormId, question: QuestionId) -> Bool {
  Set.of(@given(form, question).map(given => given.value)).size > 1
}

fn Census.knows(self, form: FormId) -> Bool {
  @houses.any(id => form == "household:{id}") or @homes.any((id, _) => form == "person:{id}")
}

fn Census.is_vacant(self, house: HouseholdId) -> Bool { not @homes.any((_, home) => home == house) }

fn Census.lives_in(self, id: PersonId, area: Str) -> Bool {
  @homes.get(@current(id)) is some(home) and "{home}".starts_with(area)
}

// Whether a change that arrives now belongs to an area.
fn Census.belongs(self, change: Change, is_accepted: Bool, area: Str) -> Bool {
  match change {
    :roster(roster) => "{roster.household}".starts_with(area)
    :split(split) => "{split.from}".starts_with(area) or "{split.into}".starts_with(area)
    :answer(Edit { form, .. }) | :resolve(Resolution { form, .. }) => form.starts_with(
      "household:{area}"
    ) or people.any(id => form == "person:{id}" and @lives_in(id, area))
    :merge(merge) =>
      is_accepted and (@lives_in(merge.duplicate, area) or @lives_in(merge.into, area))
  }
}

// Returns whether the change is accepted.
fn Census.receive(edit self, change: Change, label: Label, pulled: Set<Label>) -> Bool {
  before = copy self
  is_accepted = @apply(change, label, pulled)
  for area in areas {
    edit versions = @by_area.get_or_insert(area, [])
    if before.belongs(change, is_accepted, area) { versions.push(label.1) }
  }

  is_accepted
}

fn Census.apply(edit self, change: Change, label: Label, pulled: Set<Label>) -> Bool {
  match change {
    :roster(roster) => {
      @houses.add(roster.household)
      for person in roster.people { _ = @homes.get_or_insert(@current(person), roster.household) }
    }
    :split(split) => {
      if split.people.size == 0 or split.into == split.from { return false }
      if not split.people.all(person => @homes.get(@current(person)) == split.from) { return false }
      @houses.add(split.into)
      for person in split.people { @homes[@current(person)] = split.into }
    }
    :answer(Edit { form: named, answers, .. }) => {
      form = @current_form(named)
      if not @knows(form) { return false }
      for question, value in answers {
        is_disputed = @disagrees(form, question)
        gone = @given(form, question).filter(given => if is_disputed {
          given.label.0 == label.0
        } else {
          @has_seen(given, named, label, pulled)
        })

        @answers.retain(given => not gone.has(given))
        @answers.push(Given { form, question, value, label })
      }
    }
    :resolve(Resolution { form: named, question, value, .. }) => {
      form = @current_form(named)
      sides = @given(form, question)
      if label.0 != "sue" or not @disagrees(form, question) { return false }
      if not sides.all(given => @has_seen(given, named, label, pulled)) { return false }
      @answers.retain(given => not sides.has(given))
      @answers.push(Given { form, question, value, label })
    }
    :merge(merge) => {
      (retired, kept) = (@current(merge.duplicate), @current(merge.into))
      if label.0 != "sue" or not @homes.has(retired) or not @homes.has(kept) { return false }
      if retired == kept { return false }
      for edit given in @answers {
        if given.form == "person:{retired}" { given.form = "person:{kept}" }
      }

      @homes.swap_remove(retired)
      @retired[retired] = kept
      @last_merges["person:{kept}"] = label
    }
  }

  true
}

// ## A device in the field
// It calls the state directly, and builds its own census from the deltas. What a tablet does about
// connections and restores is in testing/tablet.tests.

data Unsent { push: Push, pulled: Set<Label> }

data FieldDevice {
  device: Device,
  outbox: List<Unsent> = [],
  made: Int = 0,
  pulled: Set<Label> = Set(),
  through: Version = 0,
  replica: Census = Census {},
  prefix: HouseholdId? = none,
  moved_in: Set<PersonId> = Set(),  // those from outside the area whose forms it has yet to pull
}

fn pick<T: Copy>(edit rng: random.Rng, choices: [T]) -> T { choices[rng.below(choices.size)] }

fn FieldDevice.make_change(edit self, edit rng: random.Rng) {
  chosen =
    Set.of(List.filled_by(pick<Size>(edit rng, [0, 1, 1, 2, 2]), _ => pick(edit rng, people)))
  at = rng.below(3)
  (form, question) = (pick(edit rng, some_forms), pick(edit rng, questions))
  base: Version = if @holds(form) { @through } else { 0 }
  change: Change = match rng.below(7) {
    0 => :roster(Roster { household: houses[at], people: chosen })
    1 => :split(Split { from: houses[at], into: pick(edit rng, houses), people: chosen })
    2 => :resolve(Resolution { form, base, question, value: pick(edit rng, values) })
    3 => :merge(Merge { duplicate: pick(edit rng, people), into: pick(edit rng, people) })
    else => {
      var answers = Map<QuestionId, Value>()
      for id in [question, pick(edit rng, questions)] { answers[id] = pick(edit rng, values) }
      :answer(Edit { form, base, answers })
    }
  }

  @made += 1
  pulled = if base == 0 { Set<Label>() } else { copy @pulled }
  @outbox.push(Unsent { push: Push { seq: @made, change }, pulled })
}

fn FieldDevice.covers(self, house: HouseholdId) -> Bool {
  if @prefix is some(area) { "{house}".starts_with("{area}") } else { true }
}

// Whether PROTOCOL.md lets its `through` be a base for this form.
fn FieldDevice.holds(self, form: FormId) -> Bool {
  @prefix is none or match ids.subject(form) {
    :household(id) => @covers(id)
    :person(id) => @replica.homes.get(id) is some(home) and @covers(home) and not @moved_in.has(id)
  }
}

fn FieldDevice.download(edit self, state: State) {
  page = queries.pull(state, Pull { since: @through, prefix: @prefix })
  for delta in page.deltas { @follow(delta) }
  @through = page.through
}

// Pulls the form of each person who has moved in, and follows it as far as the area's `through`.
fn FieldDevice.catch_up(edit self, state: State) {
  for person in @moved_in.keys() {
    form = person.form()
    var reader = FieldDevice { device: @device }
    for delta in queries.pull(state, Pull { since: 0, form }).deltas {
      if delta.version <= @through { reader.follow(delta) }
    }

    @pulled.add_all(reader.pulled)
    @replica.answers.retain(given => given.form != form)
    @replica.answers += reader.replica.answers.filter(given => given.form == form)
  }

  @moved_in.clear()
}

// Follows a delta as PROTOCOL.md says to, with no merging of its own.
fn FieldDevice.follow(edit self, delta: Delta) {
  label = (delta.device, Int(delta.version))
  @pulled.add(label)
  match (delta.change, delta.outcome) {
    (:roster(roster), :listed(listed)) => @place(listed.added, roster.household)
    (:split(split), :moved(moved)) => {
      movers = split.people.map(id => moved.aliases.get(id) else id)
      @place(movers, split.into)
      if not @covers(split.from) { @moved_in.extend(movers) }
    }
    (
      :answer(Edit { form: named, answers, .. }),
      :answered(answered),
    ) => for question, value in answers {
      form = answered.aliases.values().first()?.form() else named
      @replace(answered.replaced.get(question) else [], Given { form, question, value, label })
    }
    (:resolve(Resolution { form: named, question, value, .. }), :resolved(resolved)) => {
      form = resolved.aliases.values().first()?.form() else named
      @replace(resolved.replaced, Given { form, question, value, label })
    }
    (:merge(_), :merged(merged)) => @take_in(merged)
    else => expect delta.outcome is :rejected(_)
  }
}

fn FieldDevice.take_in(edit self, merged: Merged) {
  @replica.homes.swap_remove(merged.retired)
  @replica.answers.retain(given => given.form != merged.retired.form())
  for question, answers in merged.answers {
    for moved in answers {
      label = (moved.device, Int(moved.version))
      @pulled.add(label)
      @replica.answers.push(Given { form: merged.kept.form(), question, value: moved.value, label })
    }
  }

  @replica.answers.sort_by(given => given.label.1)
}

fn FieldDevice.place(edit self, arrivals: [PersonId], home: HouseholdId) {
  @replica.houses.add(home)
  for person in arrivals { @replica.homes[person] = home }
}

fn FieldDevice.replace(edit self, versions: [Version], new: Given) {
  gone = @replica.given(new.form, new.question).filter(given => versions.has(given.label.1))
  @replica.answers.retain(given => not gone.has(given))
  @replica.answers.push(new)
}

// ## Running them together

fn expect_agreement(state: State, model: Census) {
  totals = queries.totals(state, device("sue"), ReadTotals { prefix: none })
  expect (totals.households, totals.people) == (model.houses.size, model.homes.size)
  expect totals.vacant == model.houses.count(id => model.is_vacant(id))
  for area in areas {
    part = queries.totals(state, device("sue"), ReadTotals { prefix: HouseholdId(area) })
    expect part.households == model.houses.count(id => "{id}".starts_with(area))
    expect part.vacant == model.houses.count(id => "{id}".starts_with(area) and model.is_vacant(id))
    expect part.people == model.homes.count((_, home) => "{home}".starts_with(area))
  }

  for house in model.houses {
    shown = queries.form(state, ReadForm { form: "household:{house}" }).occupants
    expect shown == people.filter(person => model.homes.get(person) == house)
  }

  var disputed = List<(Text, QuestionId)>()
  for named in some_forms + ["person:dot"] {
    form = model.current_form(named)
    if not model.knows(form) { continue }

    shown = queries.form(state, ReadForm { form: named })
    expect shown.merged_into?.form() == if form == named { none } else { form }
    expect shown.household == model.homes.filter((id, _) => form == "person:{id}").values().first()
    for question in questions {
      answers = shown.questions.first_where(row => row.question == question)?.answers else []
      expect answers.map(answer => "{answer.device}={answer.value}")
        == model.given(form, question).map(given => "{given.label.0}={given.value}")
      if model.disagrees(named, question) { disputed.push((form, question)) }
    }
  }

  listed = queries.conflicts(state, device("sue"), ListConflicts {}).conflicts
  expect listed.map(conflict => (Text(conflict.form), conflict.question)) == disputed
}

fn Census.form_answers(self, form: FormId) -> List<List<Given>> {
  questions.map(question => @given(form, question))
}

fn expect_replica(replica: Census, model: Census) {
  expect (replica.houses, replica.homes) == (model.houses, model.homes)
  expect replica.answers.size == model.answers.size
  expect model.answers.all(
    given => replica.form_answers(given.form) == model.form_answers(given.form)
  )
}

// A tablet knows just who lives in its area, and has every answer on the forms that it holds.
fn expect_area_replica(tablet: FieldDevice, model: Census) {
  replica = tablet.replica
  for house in houses.filter(id => tablet.covers(id)) {
    expect replica.houses.has(house) == model.houses.has(house)
    expect people.all(id => (replica.homes.get(id) == house) == (model.homes.get(id) == house))
  }

  for form in some_forms + ["person:dot"] {
    if tablet.holds(form) {
      expect replica.form_answers(form) == model.form_answers(form)
    }
  }
}

// What a tablet holds once it has pulled just one form's history.
fn follow_form(state: State, form: FormId) -> Census {
  var tablet = FieldDevice { device: device("bo") }
  for delta in queries.pull(state, Pull { since: 0, form }).deltas { tablet.follow(delta) }
  tablet.replica
}

fn expect_whole_histories(state: State, model: Census) {
  for house in model.houses {
    replica = follow_form(state, house.form())
    expect replica.form_answers(house.form()) == model.form_answers(house.form())
    expect people.all(id => (replica.homes.get(id) == house) == (model.homes.get(id) == house))
  }

  for person, home in model.homes {
    replica = follow_form(state, person.form())
    expect replica.form_answers(person.form()) == model.form_answers(person.form())
    expect replica.homes.get(person) == home
  }

  for retired, kept in model.retired {
    last = queries.pull(state, Pull { since: 0, form: retired.form() }).deltas.last()
    expect last?.outcome is some(:merged(merged))
      and (merged.retired, merged.kept) == (retired, kept)
  }
}

fn expect_areas(saved: Journal, model: Census) {
  for area, versions in model.by_area {
    found = saved.area_after(0, HouseholdId(ids.Id(area)), Size(saved.version()))
    expect found.map(version => Int(version)) == versions
  }
}

fn aliases_in(outcome: Outcome) -> changes.Aliases {
  match outcome {
    :listed(listed) => listed.aliases
    :moved(moved) => moved.aliases
    :answered(answered) => answered.aliases
    :resolved(resolved) => resolved.aliases
    :merged(_) | :rejected(_) => Map()
  }
}

// Returns the outcome of each change that was uploaded.
fn run_field_work(seed: u64, prefixes: Map<Text, HouseholdId> = Map()) -> List<Outcome> {
  var rng = random.new(seed)
  var state = empty_state()
  var model = Census {}
  var acks = Map<(Text, Int), Ack>()
  var tablets = ["ann", "bo", "sue"].map(name => FieldDevice {
    device: device(name),
    prefix: prefixes.get(name),
  })

  for _ in 0..400 {
    edit tablet = tablets[rng.below(tablets.size)]
    match rng.below(6) {
      0 | 1 => tablet.make_change(edit rng)
      2 => {
        tablet.download(state)
        if tablet.prefix is none {
          expect_replica(tablet.replica, model)
        } else {
          if rng.below(3) > 0 { tablet.catch_up(state) }  // Otherwise the signal drops first.
          expect_area_replica(tablet, model)
        }
      }
      else => if tablet.outbox.first() is some(unsent) {
        origin = (tablet.device.name, Int(unsent.push.seq))
        ack = state.receive(tablet.device, unsent.push, Moment.epoch())
        if not acks.has(origin) {
          is_accepted = model.receive(unsent.push.change, (origin.0, acks.size + 1), unsent.pulled)
          expect is_accepted == (ack.outcome is not :rejected(_))
          if is_accepted {
            expect aliases_in(ack.outcome) == model.aliases(unsent.push.change)
          }

          acks[origin] = ack
        }

        expect ack == acks[origin] and state.journal.version() == acks.size
        if rng.below(4) > 0 { tablet.outbox.remove(0) }  // Otherwise the acknowledgment is lost.
        expect_agreement(state, model)
      }
    }
  }

  expect_whole_histories(state, model)
  expect_areas(state.journal, model)
  expect_areas(journal.with_places_rebuilt(state.journal), model)
  acks.map((_, ack) => ack.outcome)
}

test "the server and each tablet agree with a plain model" (seed: u64) { _ = run_field_work(seed) }

test "tablets that pull just their areas agree with it too, and overwrite nothing unseen" (
  seed: u64,
) {
  var rng = random.new(seed)
  _ = run_field_work(
    seed,
    Map.of(["ann", "bo", "sue"], name => (Text(name), pick(edit rng, houses))),
  )
}

test "random field work reaches the outcomes that matter" {
  outcomes = List.filled_by(20, seed => run_field_work(u64(seed))).flat_map(run => run)
  expect outcomes.any(outcome => outcome is :moved(_))
  expect outcomes.any(outcome => outcome is :resolved(_))
  expect outcomes.any(outcome => outcome is :listed(listed) and not listed.elsewhere.is_empty())
  expect outcomes.any(outcome => outcome is :merged(merged) and not merged.conflicts.is_empty())
  aliased = outcomes.filter(outcome => not aliases_in(outcome).is_empty())
  expect aliased.any(outcome => outcome is :listed(_))
  expect aliased.any(outcome => outcome is :moved(_))
  expect aliased.any(outcome => outcome is :answered(_))
  for reason in [
    changes.Reason.not_an_occupant,
    :no_conflict,
    :unseen_answer,
    :same_person,
    :nothing_to_move,
  ] {
    expect outcomes.has(:rejected(Rejection { reason }))
  }
}
