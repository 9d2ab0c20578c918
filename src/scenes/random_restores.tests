// Three tablets that follow PROTOCOL.md work at random, while signals drop and backups are
// restored.
import json
import random
import server/scenarios
import ../changes { Change }
import ../ids
import ../protocol
import ../testing/backups { Backup, back_up, restore }
import ../testing/client { ask }
import ../testing/server { with_server }
import ../testing/tablet { Tablet, steady_signal, whole_history, without_base }
import ../testing/wire { answer, merge, placeholder, read_form, rejected, resolve, roster, split }

with scenarios

// ## The workers

// Someone who uses a tablet. No two of their changes are alike, and no two answers have one value.
data Worker {
  tablet: Tablet,
  made: List<Change> = [],        // with the base 0
  people: List<Text> = [],        // all that they've ever listed or pulled
  seen: Map<Text, Text> = Map(),  // for each value, the JSON of all that they had seen on giving it
}

fn Worker.make_change(edit self, id: Str, edit rng: random.Rng) {
  change = if @people.is_empty() or rng.below(5) == 0 {
    @people.push(id)
    roster(if rng.below(2) == 0 { "r/1" } else { "q/1" }, [id, id])
  } else if rng.below(5) == 0 {
    split("r/1", "r/{id}", [@people[rng.below(@people.size)]])
  } else if @tablet.name == "sue" and rng.below(2) == 0 {
    merge(@people[rng.below(@people.size)], @people[@people.size - 1])
  } else {
    person = @people[@people.size - 1 - rng.below(min(@people.size, 2))]  // whom a restore may lose
    pulled = @tablet.deltas.map(delta => json.encode((delta.change, delta.outcome))).join("")
    @seen[id] = pulled + json.encode(@made)
    base = @tablet.base_for(person)
    answer("person:{person}", base, [("age", Text(id)), ("q{rng.below(2)}", Text(id))])
  }

  made = without_base(change) else panic("it's well formed")
  if @made.has(made) { return }
  @made.push(made)
  @tablet.enter(change)
}

fn Worker.sync_within(edit self, frames: Int) {
  _ = @tablet.sync_within(frames)
  for delta in @tablet.deltas {
    :listed(listed) = delta.outcome else continue
    for person in listed.added { @people.push_unique("{person}") }
  }
}

const slips: List<Text> = [
  roster("r/1", ["Wyn"]),
  split("", "r/1", []),
  answer("household:r/1", 0, []),
  resolve("r/1", 0, "age", "9"),
  `{"type":"visit"}`,
]

// ## What has to hold

fn value_of(change: Change) -> Text? {
  :answer(answers) = change else return none
  Text(answers.answers.values()[0])
}

fn expect_nothing_overwritten_unseen(workers: [Worker]) {
  history = whole_history()
  for delta in history {
    :answered(answered) = delta.outcome else continue
    value = value_of(delta.change) else panic("it's an answer")
    seen = workers.filter_map(worker => copy worker.seen.get(value))[0]
    for version in answered.replaced.values().flat_map(versions => versions) {
      expect value_of(history[version - 1].change) is some(lost) and seen.contains(json.quote(lost))
    }
  }
}

fn is_same_work(one: Change, other: Change) -> Bool {
  one == other or (value_of(one) is not none and value_of(one) == value_of(other))
}

// They're in order, and only an answer or a merge that found no form is ever sent as a new change.
fn expect_each_change_once(worker: Worker, history: [protocol.Delta]) {
  own = history.filter(
    delta => delta.device == worker.tablet.name and json.encode(delta.change) != placeholder
  )
  var firsts = List<Change>()
  for at, delta in own {
    tries = own[..at].filter(earlier => is_same_work(earlier.change, delta.change))
    expect tries.all(earlier => json.encode(earlier.outcome) == rejected("unknown_form"))
    if tries.is_empty() or delta.change is not :answer(_) | :merge(_) {
      firsts.push(without_base(json.encode(delta.change)) else panic("it was saved"))
    }
  }

  expect firsts == worker.made
}

fn kept_form(form: Str) -> Text {
  kept = json.parse(ask("cy", read_form(form))).at("merged_into").opt_text() else return form
  "person:{kept}"
}

// Each merge has happened, and each person's question got the last answer that the worker gave it.
fn expect_no_work_lost(worker: Worker, history: [protocol.Delta]) {
  var last = Map<(Text, ids.QuestionId), Text>()
  for change in worker.made {
    match change {
      :merge(pair) => expect kept_form(pair.duplicate.form()) == kept_form(pair.into.form())
      :answer(given) => for id, value in given.answers { last[(kept_form(given.form), id)] = value }
      else => {}
    }
  }

  for (_, id), value in last {
    expect history.any(delta => {
      delta.outcome is :answered(_)
        and delta.change is :answer(saved)
        and saved.answers.get(id) is some(found)
        and found == value
    })
  }
}

// ## The runs

fn work_through_restores(seed: u64) {
  with_server(() => {
    var rng = random.new(seed), backups: List<Backup> = [back_up()]
    var workers = [Tablet("ann", ids.HouseholdId("r/")), Tablet("bo"), Tablet("sue")].map(
      tablet => Worker { tablet }
    )
    for step in 0..80 {
      at = rng.below(workers.size)
      match rng.below(11) {
        0 => {
          expect_nothing_overwritten_unseen(workers)
          backups.push(back_up())
          restore(backups[rng.below(backups.size)])
        }
        1..=3 => workers[at].make_change("n{step}", edit rng)
        4..=6 => workers[at].sync_within(rng.below(20))  // which often drops partway
        7 => workers[at].tablet.enter(slips[rng.below(slips.size)])
        else => workers[at].sync_within(steady_signal)
      }
    }

    // Every roster is there after one round.
    for _ in 0..2 {
      for edit worker in workers { worker.tablet.sync() }
    }

    expect_nothing_overwritten_unseen(workers)
    history = whole_history()
    for worker in workers {
      expect_each_change_once(worker, history)
      expect_no_work_lost(worker, history)
    }
  })
}

test "through any restores and drops, each change arrives once and overwrites nothing unseen" (
  seed: u64,
) {
  work_through_restores(seed)
}

test "an area's tablet that has started afresh overwrites nothing unseen outside its area" {
  // A long search found this run. In it, Ann answers for someone outside her area, whom she had
  // pulled while starting afresh, and would overwrite an answer if she gave her area's `through`.
  // Any change to how a run draws its steps needs a new seed: have `Tablet.base_for` ignore the
  // prefix, and take the one that then fails the test above.
  work_through_restores(seed: 16)
}
