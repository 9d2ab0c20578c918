// How a tablet that follows PROTOCOL.md recovers from a restore, or from a malformed change.
import tasks
import server/scenarios { wait }
import ../ids
import ../protocol
import ../testing/backups { Backup, back_up, restore }
import ../testing/client { answers_on, ask, history_of, home_of, latest_version, totals, upload }
import ../testing/server { with_server }
import ../testing/tablet { NeedsNewName, Tablet, frames_to_first_ack, steady_signal, whole_history }
import ../testing/wire { answer, merge, read_form, roster, split }

with scenarios

// ## Starting afresh

// Ann makes four changes and syncs. She corrects Pam's age in version 5 but doesn't pull
// it, and Sue undoes her split in 6. `scenario` gets backups from before and after all that.
fn with_correction(scenario: fn(edit Tablet, Backup, Backup)) {
  with_server(() => {
    older = back_up()
    var ann = Tablet("ann", ids.HouseholdId("r/"))
    ann.enter(roster("q/1", ["zak"]))
    ann.enter(roster("r/1", ["pam", "rex"]))
    ann.enter(split("r/1", "r/2", ["rex"]))
    ann.enter(answer("person:pam", 0, [("age", "14")]))
    ann.sync()
    ann.enter(answer("person:pam", 4, [("age", "41")]))
    expect not ann.sync_within(frames_to_first_ack)
    expect upload("sue", split("r/2", "r/1", ["rex"])) == `{"type":"moved"}`
    expect latest_version() == 6
    scenario(edit ann, older, back_up())
  })
}

test "starting afresh brings back all of a tablet's changes, whatever it had pulled" {
  with_correction((ann, older, _) => {
    restore(older)
    ann.sync()
    expect answers_on("person:pam") == ["age: ann=41"] and latest_version() == 5
    expect home_of("zak") == "q/1" and home_of("rex") == "r/2"
  })
}

test "putting a wrong restore right repeats no change, wherever the signal dropped" {
  enough = 30  // frames for a whole sync, which is checked below
  frames = each(0..=enough)
  with_correction((ann, older, newer) => {
    restore(older)
    expect ann.sync_within(frames) or frames < enough
    restore(newer)
    if each(true, false) {
      ann.sync()
      expect latest_version() == 6
    }

    ann.enter(roster("r/3", ["tia"]))
    ann.sync()
    expect history_of("person:tia") == [7] and latest_version() == 7
    expect answers_on("person:pam") == ["age: ann=41"] and home_of("rex") == "r/1"
  })
}

test "a tablet that hasn't kept a change brings back the rest, and repeats none" {
  with_correction((ann, older, newer) => {
    ann.discard(1)
    restore(older)
    ann.sync()
    expect home_of("zak") is none and answers_on("person:pam") == ["age: ann=41"]
    restore(newer)
    ann.sync()
    expect home_of("zak") == "q/1" and latest_version() == 6
  })
}

test "a wiped tablet that keeps its name doesn't take its new work for saved" {
  with_correction((_, _, _) => {
    var wiped = Tablet("ann")

    // It makes fewer changes than the five that the server has from Ann, or more.
    for i in 0..each(1, 6) { wiped.enter(roster("s/{i}", [])) }
    expect wiped.sync_within(steady_signal) fails NeedsNewName {}
    expect latest_version() == 6
  })
}

// ## Changes that wait

data Team { ann: Tablet, bo: Tablet, sue: Tablet }

// After a backup, Ann lists Uma and a duplicate of Pam, Bo answers for Uma, and Sue merges the
// duplicate. That backup is restored, and Bo and Sue sync before Ann has.
fn with_work_waiting(scenario: fn(edit Team)) {
  with_correction((ann, _, _) => {
    ann.enter(roster("r/3", ["tia"]))
    ann.sync()
    backup = back_up()
    var team = Team { ann, bo: Tablet("bo"), sue: Tablet("sue") }
    team.sue.enter(split("r/2", "r/1", ["rex"]))  // The server has this already.
    team.ann.enter(roster("r/4", ["uma", "pam2"]))
    team.ann.sync()
    team.bo.sync()
    team.bo.enter(answer("person:uma", 8, [("age", "30"), ("job", "nurse")]))
    team.sue.enter(merge("pam2", "pam"))
    team.sue.sync()

    restore(backup)
    team.bo.sync()
    team.sue.sync()
    scenario(edit team)
  })
}

test "after a restore, an answer and a merge wait for the roster that they need" {
  with_work_waiting(team => {
    team.ann.sync()
    team.bo.enter(answer("person:uma", 0, [("age", "31")]))
    team.bo.sync()
    team.sue.sync()
    expect answers_on("person:uma") == ["age: bo=31", "job: bo=nurse"]
    expect ask("bo", read_form("person:pam2")).contains(`"merged_into":"pam"`)
    expect totals("r/") == (4, 1, 4)

    latest = latest_version()
    team.ann.sync()
    team.bo.sync()
    team.sue.sync()
    expect latest_version() == latest
  })
}

test "an answer that has waited replaces nobody else's, and doesn't go if it's all out of date" {
  with_work_waiting(team => {
    team.ann.enter(answer("person:uma", 0, [("job", "cook")]))
    team.ann.sync()
    is_corrected = each(true, false)
    if is_corrected {
      team.bo.enter(answer("person:uma", 0, [("age", "31"), ("job", "vet")]))
    }

    latest = latest_version()
    for _ in 0..2 { team.bo.sync() }
    expect latest_version() == latest + 1
    expect answers_on("person:uma")[1]
      == "job? ann=cook bo={if is_corrected { "vet" } else { "nurse" }}"
  })
}

test "an answer that has waited replaces no later one, whenever a merge brings the two together" {
  // A request takes about 100 ms in a scene, so this lands the merge around each of Bo's.
  delay = 50ms * each(0..24)
  with_work_waiting(team => {
    team.ann.sync()
    team.bo.enter(answer("person:tia", 0, [("age", "31")]))
    pair = each(merge("uma", "tia"), merge("tia", "uma"))
    _ = tasks.all(
      () => team.bo.sync(),
      () => {
        wait(delay)
        upload("sue", pair)
      },
    )

    answers = answers_on("person:tia")
    expect answers[0].contains("bo=31") and answers[1] == "job: bo=nurse"
  })
}

test "an answer that has waited stays out of date once the later one has been corrected" {
  with_work_waiting(team => {
    team.ann.sync()
    team.bo.enter(answer("person:uma", 0, [("age", "31")]))

    // The server saves that answer, but its ack is lost, so the one that's waiting doesn't go yet.
    expect not team.bo.sync_within(frames_to_first_ack - 1)
    _ = upload("cy", answer("person:uma", latest_version(), [("age", "32")]))
    team.bo.sync()
    expect answers_on("person:uma") == ["age: cy=32", "job: bo=nurse"]
  })
}

test "an answer that one folder accepted and another rejected goes once, wherever the signal drops" {
  set_time_limit(120s)
  enough = 24  // frames for a whole sync, which is checked below
  (frames, is_accepted_first) = (each(0..=enough), each(true, false))
  with_server(() => {
    var ann = Tablet("ann"), bo = Tablet("bo")
    empty = back_up()
    ann.enter(roster("r/4", ["uma"]))
    ann.sync()
    bo.sync()
    bo.enter(answer("person:uma", 0, [("age", "30")]))

    restore(empty)
    if is_accepted_first { ann.sync() }
    bo.sync()
    first = back_up()

    restore(empty)
    if not is_accepted_first { ann.sync() }
    _ = bo.sync_within(frames)
    ann.sync()
    if each(true, false) { expect bo.sync_within(frames) or frames < enough }

    restore(first)
    ann.sync()
    bo.sync()
    expect whole_history().count(delta => delta.outcome is :answered(_)) == 1
  })
}

// ## Malformed changes

test "a malformed change is shown to its user, and the work behind it gets through" {
  with_server(() => {
    slip = answer("person:vic", 0, [("job", "x".repeat(each(1_025, protocol.max_request_size)))])
    var cy = Tablet("cy")
    for change in [roster("t/1", ["vic"]), slip, roster("t/5", ["yan"])] { cy.enter(change) }
    cy.sync()
    expect home_of("yan") == "t/5" and answers_on("person:vic").is_empty() and cy.refused == [slip]
  })
}
