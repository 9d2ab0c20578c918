// A tablet that does just what PROTOCOL.md says, for scenes that run the real server. Change the
// two together.
import json
import server/scenarios
import ./changes { Change, Edit, Resolution }
import ./ids { HouseholdId, Version }
import ./protocol { Delta, Hello, Pull, Refusal, Reply, Request }

data Kept { seq: Int, change: Text }

pub type Tablet {
  pub readonly name: Text,
  prefix: HouseholdId?,
  outbox: List<Kept> = [],
  set_aside: List<Kept> = [],
  last_acked: Int = 0,
  pub readonly deltas: List<Delta> = [],
  pub readonly through: Version = 0,
  mark: Text? = none,
  is_starting_afresh: Bool = false,
  signal: Int = 0,  // how many more frames get through, in either direction
}

type SignalDropped {}

pub fn Tablet.new(name: Str, prefix: HouseholdId? = none) -> Tablet { Tablet { name, prefix } }

// Takes a change as JSON, which needn't be well formed.
pub fn Tablet.enter(edit self, change: Str) {
  @outbox.push(Kept { seq: @last_acked + @outbox.size + 1, change })
}

// ## A sync

// Returns whether the sync was finished before the signal dropped.
pub fn Tablet.sync_within(edit self, frames: Int) -> Bool {
  @signal = frames
  for _ in 0..3 {
    if @signal == 0 { return false }
    is_done = @connect() catch SignalDropped(_) {
      scenarios.close(@connection())
      return false
    }

    scenarios.close(@connection())
    if is_done { return true }
  }

  panic("{@name}'s tablet is stuck")
}

pub fn Tablet.sync(edit self) { expect @sync_within(10_000) }

// Returns false if it has to connect again.
fn Tablet.connect(edit self) -> Bool {
  {
    @say_hello()
    if @is_starting_afresh { @finish_starting_afresh() }
    while not @outbox.is_empty() { @push() }
    @pull(copy @prefix)
    true
  } catch Refusal(refusal) {
    if refusal.code is :history_changed { @start_afresh() }
    false
  }
}

fn Tablet.say_hello(edit self) {
  hello = Hello { token: "{@name}-0123456789abcdef", mark: @mark }
  :welcome(welcome) = @ask(json.encode(Request.hello(hello))) else panic("hello is welcomed")
  if welcome.acked < @last_acked and not @is_starting_afresh { @start_afresh() }
  if @is_starting_afresh { @last_acked = welcome.acked }
}

fn Tablet.push(edit self) {
  :ack(_) = @ask(push_of(@outbox[0].seq, @outbox[0].change)) else panic("a push gets an ack")
  @last_acked = @outbox.remove(0).seq
}

fn Tablet.pull(edit self, prefix: HouseholdId?) {
  loop {
    :deltas(page) = @ask(json.encode(Request.pull(Pull { since: @through, prefix })))
      else panic("a pull gets deltas")
    @deltas += page.deltas
    @through = page.through
    @mark = page.mark
    if not page.more { return }
  }
}

// ## Starting afresh

fn Tablet.start_afresh(edit self) {
  if not @is_starting_afresh {
    own = @deltas.filter(delta => delta.device == @name)
    @set_aside = own.map(delta => Kept { seq: delta.seq, change: json.encode(delta.change) })
  }

  @set_aside += replace(edit @outbox, [])
  for edit kept in @set_aside {
    if without_base(kept.change) is some(change) { kept.change = json.encode(change) }
  }

  @deltas = []
  @through = 0
  @mark = none
  @is_starting_afresh = true
}

fn Tablet.finish_starting_afresh(edit self) {
  @pull(none)
  lost = @set_aside.filter(kept => not @deltas.any(delta => {
    delta.device == @name
      and delta.seq == kept.seq
      and without_base(json.encode(delta.change)) == without_base(kept.change)
  }))

  for kept in lost + replace(edit @outbox, []) { @enter(kept.change) }
  @is_starting_afresh = false
}

// A change as the server would read it, but with the base 0. It's none if it's malformed.
pub fn without_base(sent: Str) -> Change? {
  request = protocol.parse(push_of(1, sent)) catch _ { return none }
  :push(push) = request else panic("it's a push")
  match push.without_repeats().change {
    :answer(answers) => :answer(Edit { ..answers, base: 0 })
    :resolve(resolution) => :resolve(Resolution { ..resolution, base: 0 })
    other => other
  }
}

// ## The connection

fn push_of(seq: Int, change: Str) -> Text {
  json.object().put("type", "push").put("seq", seq).raw("change", change).finish()
}

fn Tablet.connection(self) -> Text { "{@name}'s tablet" }

fn Tablet.use_signal(edit self) {
  if @signal == 0 { fail SignalDropped {} }
  @signal -= 1
}

fn Tablet.ask(edit self, request: Str) -> Reply {
  @use_signal()
  frame = scenarios.write_bytes(@connection(), protocol.frame(request), 10s).bytes()
  @use_signal()
  reply = json.try_decode<Reply>(frame[protocol.header_size..].utf8_lossy())
    else panic("a request gets one reply")
  if reply is :error(refusal) { fail refusal }
  reply
}
