// A tablet that does just what PROTOCOL.md says, for scenes that run the real server. Change the
// two together.
import json
import server/scenarios
import ../changes { Change, Edit, Resolution }
import ../ids { FormId, HouseholdId, QuestionId, Version }
import ../protocol { Ack, Delta, Deltas, Form, Refusal, Reply }
import ./wire { placeholder }

// How much signal a sync has, in frames.
pub const steady_signal = 10_000   // far more than any sync here takes
pub const frames_to_first_ack = 4  // hello, welcome, push and ack

data Kept {
  change: Text,
  ack: Ack? = none,
  original: Int? = none,  // for a retry, the position of the change that it repeats
  read_at: Version? = none,
  may_wait: Bool = false,
  is_given_up: Bool = false,
}

data Mark { version: Version, text: Text }

pub type Tablet {
  pub readonly name: Text,
  prefix: HouseholdId?,
  log: List<Kept> = [],  // A change's seq is one more than its position.
  pub readonly deltas: List<Delta> = [],
  pub readonly through: Version = 0,
  mark: Mark? = none,
  is_starting_afresh: Bool = false,
  has_started_afresh: Bool = false,
  pub readonly refused: List<Text> = [],  // what its user has been shown as malformed
  signal: Int = 0,                        // how many more frames get through, in either direction
}

type SignalDropped {}
pub type NeedsNewName {}

pub fn Tablet.new(name: Str, prefix: HouseholdId? = none) -> Tablet { Tablet { name, prefix } }

// Takes a change as JSON, which needn't be well formed.
pub fn Tablet.enter(edit self, change: Str) {
  @log.push(Kept { change, may_wait: @has_started_afresh })
}

// Starting afresh pulls people outside the area too, but the area's `through` is no base for them.
// This takes it that no split crosses the area's edge.
pub fn Tablet.base_for(self, person: Str) -> Version {
  is_held = @deltas.any(delta => {
    (:roster(roster), :listed(listed)) = (delta.change, delta.outcome) else return false
    listed.added.any(id => id.value == person)
      and roster.household.value.starts_with(@prefix?.value else "")
  })

  if is_held { @through } else { 0 }
}

// Plays a tablet that hasn't kept one of its acknowledged changes.
pub fn Tablet.discard(edit self, seq: Int) { @log[seq - 1].change = placeholder }

// Every delta that the server has, as a new tablet pulls them.
pub fn whole_history() -> List<Delta> {
  var reader = Tablet("cy")
  reader.sync()
  reader.deltas
}

// ## A sync

// Returns whether the sync was finished before the signal dropped.
pub fn Tablet.sync_within(edit self, frames: Int) -> Bool {
  @signal = frames

  // Each malformed change costs a connection, and so may starting afresh, a `merged_since` and the
  // sync itself.
  for _ in 0..@log.size + 3 {
    if @signal == 0 { return false }
    is_done = @connect() catch SignalDropped(_) {
      scenarios.close(@connection())
      return false
    }

    scenarios.close(@connection())
    if is_done { return true }
  }

  panic("{@name}'s tablet is stuck")
}

pub fn Tablet.sync(edit self) { expect @sync_within(steady_signal) }

// Returns false if it has to connect again.
fn Tablet.connect(edit self) -> Bool {
  {
    acked = @say_hello()
    if @is_starting_afresh { @finish_starting_afresh() }
    for at in 0..@log.size {
      if @log[at].ack is not none { continue }
      if at >= acked and @log[at].original is some(original) {
        @log[at] = @make_retry(original) else Kept { change: placeholder, original }
      }

      if not @push(at) { return false }
    }

    for original in 0..@log.size {
      retry = @make_retry(original) else continue
      @log.push(retry)
      if not @push(@log.size - 1) { return false }
    }

    @pull(copy @prefix)
    true
  } catch Refusal(refusal) {
    match refusal.code {
      :history_changed | :seq_reused => @start_afresh()
      other => expect other == :merged_since
    }

    false
  }
}

// Returns the welcome's `acked`.
fn Tablet.say_hello(edit self) -> Int {
  :welcome(welcome) = @ask(wire.hello(@name, @mark?.text)) else panic("hello is welcomed")
  if @log.any(kept => kept.ack is some(ack) and ack.seq > welcome.acked) { @start_afresh() }
  welcome.acked
}

// Returns false if the change is malformed.
fn Tablet.push(edit self, at: Int) -> Bool {
  request = wire.push(at + 1, @log[at].change, @log[at].read_at)
  reply = @ask(request) catch Refusal { code: :bad_request | :too_large, .. } {
    @refused.push(replace(edit @log[at].change, placeholder))
    if @log[at].original is some(original) { @log[original].is_given_up = true }
    return false
  }

  :ack(ack) = reply else panic("a push gets an ack")
  if @has_started_afresh { _ = @pull_page(ack.version, copy @prefix) }
  @log[at].ack = ack
  true
}

fn Tablet.pull(edit self, prefix: HouseholdId?) {
  loop {
    page = @pull_page(@through, prefix)
    @deltas += page.deltas
    @through = page.through
    if not page.more { return }
  }
}

fn Tablet.pull_page(edit self, since: Version, prefix: HouseholdId?) -> Deltas {
  :deltas(page) = @ask(wire.pull(since, prefix: prefix?.value)) else panic("a pull gets deltas")
  @keep_mark(page.through, page.mark)
  page
}

fn Tablet.keep_mark(edit self, version: Version, text: Str) {
  if version >= (@mark?.version else 0) { @mark = Mark { version, text } }
}

// ## Starting afresh

fn Tablet.start_afresh(edit self) {
  for edit kept in @log {
    kept.ack = none
    kept.is_given_up = false
    if without_base(kept.change) is some(change) { kept.change = json.encode(change) }
  }

  @deltas = []
  @through = 0
  @mark = none
  @is_starting_afresh = true
}

fn Tablet.finish_starting_afresh(edit self) {
  @pull(none)
  for delta in @deltas.filter(pulled => pulled.device == @name) {
    kept = @log.get(delta.seq - 1) else fail NeedsNewName {}
    if not kept.matches(json.encode(delta.change)) { fail NeedsNewName {} }
    @log[delta.seq - 1].ack = Ack { seq: delta.seq, version: delta.version, outcome: delta.outcome }
  }

  for edit kept in @log {
    if kept.ack is none and kept.original is none { kept.may_wait = true }
  }

  @is_starting_afresh = false
  @has_started_afresh = true
}

fn Kept.matches(self, saved: Str) -> Bool {
  @original is not none
    or @change == placeholder
    or saved == placeholder
    or without_base(@change) == without_base(saved)
}

// A change as the server would read it, but with the base 0. It's none if it's malformed.
pub fn without_base(sent: Str) -> Change? {
  request = protocol.parse(wire.push(1, sent)) catch _ { return none }
  :push(push) = request else panic("it's a push")
  match push.without_repeats().change {
    :answer(answers) => :answer(Edit { ..answers, base: 0 })
    :resolve(resolution) => :resolve(Resolution { ..resolution, base: 0 })
    other => other
  }
}

// ## Changes that wait

fn Kept.reason(self) -> changes.Reason? {
  :rejected(rejection) = try @ack?.outcome else return none
  rejection.reason
}

fn Tablet.is_waiting(self, at: Int) -> Bool {
  kept = @log[at]
  kept.may_wait
    and not kept.is_given_up
    and kept.reason() == :unknown_form
    and not @log.any(
      retry => retry.original == at and retry.ack is not none and retry.reason() != :nothing_to_move
    )
}

// What to send for a change, or none if it isn't waiting or can't go.
fn Tablet.make_retry(edit self, original: Int) -> Kept? {
  if not @is_waiting(original) { return none }
  match try without_base(@log[original].change) {
    :merge(merge) => {
      for person in [merge.duplicate, merge.into] { _ = try @read_form(person.form()) }
      Kept { change: @log[original].change, original }
    }
    :answer(given) => {
      shown = try @read_form(given.form)
      answers =
        given.answers.filter((id, _) => not @has_answered_since(original, given.form, id, shown))
      if answers.is_empty() {
        @log[original].is_given_up = true
        return none
      }

      change = json.encode(Change.answer(Edit { ..given, answers }))
      Kept { change, original, read_at: shown.version }
    }
    :roster(_) | :split(_) | :resolve(_) => none
  }
}

fn Tablet.has_answered_since(
  self,
  original: Int,
  form: FormId,
  id: QuestionId,
  shown: Form,
) -> Bool {
  answers = shown.questions.first_where(row => row.question == id)?.answers else []
  for at, kept in @log {
    made = kept.original else at
    ack = kept.ack else continue
    if made <= original or ack.outcome is :rejected(_) { continue }
    names_it = match without_base(@log[made].change) {
      some(:answer(later)) => later.form == form and later.answers.has(id)
      some(:resolve(later)) => later.form == form and later.question == id
      else => false
    }

    if names_it or answers.any(answer => answer.version == ack.version) { return true }
  }

  false
}

// A form's first page, with the questions of every page. It's none if there's no such form.
fn Tablet.read_form(edit self, form: FormId, cursor: Str = "") -> Form? {
  request = wire.read_form(form, cursor)
  reply = @ask(request) catch Refusal { code: :unknown_form, .. } { return none }
  :form(page) = reply else panic("a form is shown")
  @keep_mark(page.version, page.mark)
  next = page.next else return page
  rest = try @read_form(form, next)
  Form { ..page, questions: page.questions + rest.questions }
}

// ## The connection

fn Tablet.connection(self) -> Text { "{@name}'s tablet" }

fn Tablet.use_signal(edit self) {
  if @signal == 0 { fail SignalDropped {} }
  @signal -= 1
}

fn Tablet.ask(edit self, request: Str) -> Reply {
  @use_signal()
  frame = scenarios.write_bytes(@connection(), wire.frame(request), 10s).bytes()
  @use_signal()
  reply = json.try_decode<Reply>(frame[protocol.header_size..].utf8_lossy())
    else panic("a request gets one reply")
  if reply is :error(refusal) { fail refusal }
  reply
}
