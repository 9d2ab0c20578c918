// These tests run the real main on a simulated network, disk and clock.
import json
import random
import tasks
import server/scenarios { close, start, wait }
import ./changes { Change }
import ./ids
import ./protocol
import ./testing/backups { Backup, back_up, restore }
import ./testing/client {
  answers_on, area, ask, connect, fill_form, history_of, home_of, is_welcomed, last_words,
  latest_version, send, totals, upload,
}
import ./testing/old_folders {
  backup_of, data_before_areas, data_before_merges, expect_one_gus, gus_merged, south,
}
import ./testing/server { restart_after_power_loss, with_conflict, with_household, with_server }
import ./testing/tablet { NeedsNewName, Tablet, without_base }
import ./testing/wire {
  answer, frame, hello, is_ack, is_error, items, mark_of, merge, placeholder, pull, push, read_form,
  rejected, resolve, roster, split, unmarked, versions,
}

with scenarios

// ## Merging

// From version 9 of an older server's data, Ann lists Gus and answers for him in 10 and 11, and Bo
// does the same as gus2 in 12 and 13. Two merges are rejected, in 14 and 15.
fn with_duplicate(scenario: fn()) {
  with_server(() => {
    restore(backup_of(data_before_merges))
    _ = upload("ann", roster("s/h1", ["gus", "hal"]))
    _ = upload("ann", answer("person:gus", 10, [("age", "30"), ("job", "smith")]))
    _ = upload("bo", roster("s/h2", ["gus2"]))
    _ = upload("bo", answer("person:gus2", 12, [
      ("age", "31"),
      ("born", "leeds"),
      ("job", "smith"),
    ]))
    expect upload("ann", merge("gus2", "gus")) == rejected("not_a_supervisor")
    expect upload("sue", merge("zed", "gus")) == rejected("unknown_form")
    expect totals("s/") == (2, 0, 3)
    scenario()
  })
}

test "merged ids stay one person, whatever tablets send under either, and through a second merge" {
  with_duplicate(() => {
    ack = ask("sue", push(2, merge("gus2", "gus")))
    expect ack == `{"type":"ack","seq":2,"version":16,"outcome":` + gus_merged + "}"
    expect totals("s/") == (2, 1, 2)
    expect answers_on("person:gus")
      == ["age? ann=30 bo=31", "born: bo=leeds", "job: ann=smith bo=smith"]
    expect ask("sue", push(2, merge("gus2", "gus"))) == ack
    expect upload("sue", merge("gus", "gus2")) == rejected("same_person")

    // Versions 18 to 20
    expect upload("bo", roster("s/h2", ["gus2"]))
      == `{"type":"listed","added":[],"elsewhere":[{"person":"gus2","household":"s/h1"}],`
        + `"aliases":{"gus2":"gus"}}`
    expect upload("bo", split("s/h2", "s/h3", ["gus2"])) == rejected("not_an_occupant")
    expect upload("cy", split("s/h1", "s/h3", ["gus", "gus2"]))
      == `{"type":"moved","aliases":{"gus2":"gus"}}`
    expect items(ask("bo", read_form("household:s/h3")), "occupants") == [`"gus"`]
    expect totals("s/") == (3, 1, 2)

    // Versions 21 and 22
    expect upload("cy", answer("person:gus", 15, [("born", "york")]))
      == `{"type":"answered","replaced":{},"conflicts":["born"]}`
    expect upload("bo", answer("person:gus2", 21, [("job", "baker")]))
      == `{"type":"answered","replaced":{"job":[13]},"conflicts":["job"],"aliases":{"gus2":"gus"}}`
    expect answers_on("person:gus")[1..] == ["born? bo=leeds cy=york", "job? ann=smith bo=baker"]

    // Versions 23 to 25
    expect upload("sue", resolve("person:gus", 15, "age", "30")) == rejected("unseen_answer")
    expect upload("sue", resolve("person:gus", 23, "age", "30"))
      == `{"type":"resolved","replaced":[11,13]}`
    expect upload("cy", answer("person:gus", 24, [("age", "32")]))
      == `{"type":"answered","replaced":{"age":[24]},"conflicts":[]}`

    // Versions 26 and 27
    _ = upload("ann", roster("n/h2", ["gus3"]))
    expect upload("sue", merge("gus2", "gus3"))
      == `{"type":"merged","retired":"gus","kept":"gus3","left":"s/h3","answers":{`
        + `"age":[{"value":"32","device":"cy","version":25}],`
        + `"born":[{"value":"leeds","device":"bo","version":13},`
        + `{"value":"york","device":"cy","version":21}],`
        + `"job":[{"value":"smith","device":"ann","version":11},`
        + `{"value":"baker","device":"bo","version":22}]},"conflicts":["born","job"]}`

    expect_one_gus()
    scenarios.kill()
    start([])
    expect_one_gus()
  })
}

test "the duplicate may have 1,000 answers, and the kept person any number" {
  with_server(() => {
    _ = upload("ann", roster("w/h1", ["ivy", "jo", "kit"]))
    fill_form("person:ivy", 1_001)
    fill_form("person:jo", 1_000)
    expect upload("sue", merge("ivy", "kit")) == rejected("form_too_large")
    expect totals("w/") == (1, 0, 3)
    expect upload("sue", merge("jo", "ivy")).starts_with(`{"type":"merged"`)
    expect totals("w/") == (1, 0, 2)
  })
}

test "a merge is rejected for the first reason that applies, and is then in no form's history" {
  with_server(() => {
    _ = upload("ann", roster("h1", ["ivy"]))
    fill_form("person:ivy", 1_001)
    forms = ["household:h1", "person:ivy", "person:zed"]
    before = forms.map(form => history_of(form))
    for (device, duplicate, into, reason) in [
      ("ann", "zed", "zed", "not_a_supervisor"),
      ("sue", "zed", "zed", "unknown_form"),
      ("sue", "ivy", "zed", "unknown_form"),
      ("sue", "ivy", "h1", "unknown_form"),
      ("sue", "ivy", "ivy", "same_person"),
    ] {
      expect upload(device, merge(duplicate, into)) == rejected(reason)
    }

    expect forms.map(form => history_of(form)) == before
  })
}

test "a supervisor can resolve under a retired id only if every side is their own" {
  with_server(() => {
    _ = upload("sue", roster("h1", ["al", "al2"]))
    _ = upload("sue", answer("person:al", 1, [("age", "41")]))
    _ = upload("sue", answer("person:al2", 2, [("age", "14"), ("job", "cook")]))
    _ = upload("bo", answer("person:al", 3, [("job", "baker")]))
    _ = upload("sue", merge("al2", "al"))
    expect upload("sue", resolve("person:al2", 5, "job", "cook")) == rejected("unseen_answer")
    expect upload("sue", resolve("person:al2", 5, "age", "41"))
      == `{"type":"resolved","replaced":[2,3],"aliases":{"al2":"al"}}`
    expect answers_on("person:al") == ["age: sue=41", "job? sue=cook bo=baker"]
  })
}

test "a form that's retired between two of its pages starts again, and skips no question" {
  with_server(() => {
    _ = upload("ann", roster("h1", ["al", "bea", "cy"]))
    fill_form("person:bea", 300)
    cursor = json.parse(ask("bo", read_form("person:bea"))).at("next").text()
    _ = upload("sue", merge("bea", each("al", "cy")))
    expect ask("bo", read_form("person:bea", cursor)) == ask("bo", read_form("person:bea"))
  })
}

test "merges, an answer and a roster that arrive at once leave one person with every answer" {
  with_duplicate(() => {
    sent = [
      ("sue", push(2, merge("gus2", "gus"))),
      ("sue", push(2, merge("gus2", "gus"))),
      ("cy", push(5, answer("person:gus", 15, [("born", "york")]))),
      ("ann", push(5, answer("person:gus2", 12, [("job", "smith")]))),
      ("bo", push(7, roster("s/h2", ["gus2"]))),
    ]
    for i, (device, _) in sent { _ = send("tablet-{i}", hello(device)) }
    acks = simulate(only: [], () => tasks.map_index(sent.size, i => send("tablet-{i}", sent[i].1)))
    expect acks.all(ack => is_ack(ack) and not ack.contains("rejected")) and acks[0] == acks[1]

    expect totals("s/") == (2, 1, 2)
    answers = answers_on("person:gus")
    expect answers[..2] == ["age? ann=30 bo=31", "born? bo=leeds cy=york"]

    // Once the forms are one, Ann's new answer takes the place of her first.
    was_first = json.parse(acks[3]).at("version").int() < json.parse(acks[0]).at("version").int()
    expect answers[2]
      == if was_first { "job: ann=smith bo=smith ann=smith" } else { "job: bo=smith ann=smith" }
  })
}

test "whatever fails, a merge is whole or absent, and a resend finishes the job" {
  with_conflict(() => {
    _ = send("ann", push(2, roster("h2", ["al2"])))
    _ = send("ann", push(3, answer("person:al2", 4, [("job", "baker")])))
    request = push(2, merge("al2", "al"))
    first = simulate(() => send("sue", request))

    restart_after_power_loss()
    close("sue")
    is_saved = connect("sue") == 2
    expect is_saved or not is_ack(first)
    for is_merged in [is_saved, true] {
      jobs = ["person:al", "person:al2"].map(form => answers_on(form).last() else "")
      if is_merged {
        expect totals() == (2, 1, 2) and jobs == List.filled<Text>(2, "job? ann=cook ann=baker")
      } else {
        expect totals() == (2, 0, 3) and jobs == ["job: ann=cook", "job: ann=baker"]
      }

      again = ask("sue", request)
      expect again.contains(`"version":6,"outcome":{"type":"merged"`)
      expect again == first or not is_ack(first)
    }
  })
}

// ## Areas

test "an area has just its own changes, from those that an older server saved too" {
  with_server(() => {
    restore(backup_of(data_before_areas))
    _ = upload("ann", roster("w/h1", ["ivy", "jo", "kit"]))
    fill_form("person:ivy", 1_001)
    fill_form("person:jo", 1_000)
    expect upload("sue", merge("ivy", "kit")) == rejected("form_too_large")
    expect upload("sue", merge("jo", "ivy")).starts_with(`{"type":"merged"`)

    expect area("s/") == (south, 41) and area("s/", 22) == ([23, 24, 25, 27], 41)
    expect mark_of(ask("ann", pull(0, prefix: "s/"))) == mark_of(ask("ann", pull(41)))
    expect area("s/h2") == ([12, 13, 16, 18, 19], 41) and area("h") == ([1, 2, 3], 41)
    expect area("n/h2") == ([5, 8, 26, 27], 41) and area("w/", 38) == ([39, 41], 41)
    expect unmarked(ask("ann", pull(0, prefix: "x/")))
      == `{"type":"deltas","deltas":[],"through":41,"more":false}`
  })
}

// Ann lists Lea and Max in e/1/a, Bo lists Ned in e/12/a and gives his age, and Cy gives the rooms
// in e/1/a. Those are versions 28 to 31.
fn with_two_areas(scenario: fn()) {
  with_server(() => {
    restore(backup_of(data_before_areas))
    _ = upload("ann", roster("e/1/a", ["lea", "max"]))
    _ = upload("bo", roster("e/12/a", ["ned"]))
    _ = upload("bo", answer("person:ned", 0, [("age", "7")]))
    _ = upload("cy", answer("household:e/1/a", 0, [("rooms", "3")]))
    scenario()
  })
}

test "an area's `through` is a base, and it has a person's answers while they live there" {
  with_two_areas(() => {
    expect area("e/1") == ([28, 29, 30, 31], 31) and area("e/1/") == ([28, 31], 31)

    // Versions 32 to 36
    expect upload("ann", answer("household:e/1/a", 31, [("rooms", "4")]))
      == `{"type":"answered","replaced":{"rooms":[31]},"conflicts":[]}`
    _ = upload("ann", split("e/1/a", "e/1/b", ["max"]))
    _ = upload("ann", answer("person:max", 31, [("age", "9")]))
    for form in ["household:e/1/zz", "person:nobody"] {
      expect upload("cy", answer(form, 0, [("age", "1")])) == rejected("unknown_form")
    }

    expect area("e/1/", 31) == ([32, 33, 34, 35], 36)

    // Versions 37 and 38
    _ = upload("ann", split("e/1/a", "f/1", ["lea"]))
    _ = upload("bo", answer("person:lea", 0, [("age", "50")]))
    expect area("e/1/", 36) == ([37], 38) and area("f/") == ([37, 38], 38)
  })
}

test "a tablet that does as PROTOCOL.md says overwrites no answer of someone who has moved in" {
  with_two_areas(() => {
    _ = upload("bo", split("e/12/a", "e/1/a", ["ned"]))
    expect area("e/1/") == ([28, 31, 32], 32)  // Bo's age for Ned, in 30, isn't among them.

    if each(true, false) {
      expect upload("cy", answer("person:ned", 0, [("age", "8")]))
        == `{"type":"answered","replaced":{},"conflicts":["age"]}`
    } else {
      expect history_of("person:ned") == [29, 30, 32]
      expect upload("cy", answer("person:ned", 32, [("age", "8")]))
        == `{"type":"answered","replaced":{"age":[30]},"conflicts":[]}`
    }
  })
}

test "an area's download carries on after a crash, with each change once and none of another's" {
  set_time_limit(120s)
  with_two_areas(() => {
    tablets = [
      ("ann", "household:e/1/a", connect("ann")),
      ("bo", "household:e/12/a", connect("bo")),
    ]
    for turn in 1..=450 {
      for (device, form, acked) in tablets {
        expect is_ack(send(device, push(acked + turn, answer(form, 0, [("rooms", "{turn}")]))))
      }
    }

    first = ask("cy", pull(31, prefix: "e/1/"))
    expect json.parse(first).at("more").bool()
    scenarios.kill()
    start([])
    expect is_welcomed("cy", mark_of(first))
    (rest, through) = area("e/1/", json.parse(first).at("through").int())
    expect versions(first) + rest == List.filled_by(450, i => 32 + 2 * i) and through == 931
  })
}

test "a prefix has to be one that totals would take, and can't come with a form" {
  with_two_areas(() => {
    for request in [
      pull(0, "household:e/1/a", "e/"),
      pull(0, prefix: ""),
      pull(0, prefix: "E/"),
      pull(0, prefix: "e".repeat(65)),
    ] {
      _ = connect("ann")
      replies = last_words("ann", frame(request))
      expect replies.size == 1 and is_error(replies[0], "bad_request")
      close("ann")
    }

    _ = connect("ann")
    expect is_error(send("ann", pull(32, prefix: "e/")), "future_version")
    expect versions(send("ann", pull(0, prefix: "e".repeat(64)))).is_empty()
  })
}

test "an answer that races with a split is in the area where its person lived as it arrived" {
  with_household(() => {
    (moved, answered, early) = simulate(
      only: [],
      () => tasks.all(
        () => send("ann", push(1, split("h1", "h2", ["al"]))),
        () => send("bo", push(1, answer("person:al", 1, [("age", "9")]))),
        () => send("sue", pull(0, prefix: "h2")),
      ),
    )
    expect is_ack(moved) and is_ack(answered)
    seen = versions(early) + area("h2", json.parse(early).at("through").int()).0
    if answered.contains(`"version":2,`) {
      expect area("h1").0 == [1, 2, 3] and seen == [3]
    } else {
      expect area("h1").0 == [1, 2] and seen == [2, 3]
    }
  })
}

// ## Tablets that follow PROTOCOL.md

// Ann makes four changes and syncs. She corrects Pam's age in version 5 but doesn't pull
// it, and Sue undoes her split in 6. `scenario` gets backups from before and after all that.
fn with_correction(scenario: fn(edit Tablet, Backup, Backup)) {
  with_server(() => {
    older = back_up()
    var ann = Tablet("ann", ids.HouseholdId("r/"))
    ann.enter(roster("q/1", ["zak"]))
    ann.enter(roster("r/1", ["pam", "rex"]))
    ann.enter(split("r/1", "r/2", ["rex"]))
    ann.enter(answer("person:pam", 0, [("age", "14")]))
    ann.sync()
    ann.enter(answer("person:pam", 4, [("age", "41")]))
    expect not ann.sync_within(4)
    expect upload("sue", split("r/2", "r/1", ["rex"])) == `{"type":"moved"}`
    expect latest_version() == 6
    scenario(edit ann, older, back_up())
  })
}

test "starting afresh brings back all of a tablet's changes, whatever it had pulled" {
  with_correction((ann, older, _) => {
    restore(older)
    ann.sync()
    expect answers_on("person:pam") == ["age: ann=41"] and latest_version() == 5
    expect home_of("zak") == "q/1" and home_of("rex") == "r/2"
  })
}

test "putting a wrong restore right repeats no change, wherever the signal dropped" {
  frames = each(0..=30)
  with_correction((ann, older, newer) => {
    restore(older)
    expect ann.sync_within(frames) or frames < 30
    restore(newer)
    if each(true, false) {
      ann.sync()
      expect latest_version() == 6
    }

    ann.enter(roster("r/3", ["tia"]))
    ann.sync()
    expect history_of("person:tia") == [7] and latest_version() == 7
    expect answers_on("person:pam") == ["age: ann=41"] and home_of("rex") == "r/1"
  })
}

test "a tablet that hasn't kept a change brings back the rest, and repeats none" {
  with_correction((ann, older, newer) => {
    ann.discard(1)
    restore(older)
    ann.sync()
    expect home_of("zak") is none and answers_on("person:pam") == ["age: ann=41"]
    restore(newer)
    ann.sync()
    expect home_of("zak") == "q/1" and latest_version() == 6
  })
}

test "a wiped tablet that keeps its name doesn't take its new work for saved" {
  with_correction((_, _, _) => {
    var wiped = Tablet("ann")
    for i in 0..each(1, 6) { wiped.enter(roster("s/{i}", [])) }
    expect wiped.sync_within(100) fails NeedsNewName {}
    expect latest_version() == 6
  })
}

test "a malformed change is shown to its user, and the work behind it gets through" {
  with_server(() => {
    slip = answer("person:vic", 0, [("job", "x".repeat(each(1_025, protocol.max_request_size)))])
    var cy = Tablet("cy")
    for change in [roster("t/1", ["vic"]), slip, roster("t/5", ["yan"])] { cy.enter(change) }
    cy.sync()
    expect home_of("yan") == "t/5" and answers_on("person:vic").is_empty() and cy.refused == [slip]
  })
}

data Team { ann: Tablet, bo: Tablet, sue: Tablet }

// After a backup, Ann lists Uma and a duplicate of Pam, Bo answers for Uma, and Sue merges the
// duplicate. That backup is restored, and Bo and Sue sync before Ann has.
fn with_work_waiting(scenario: fn(edit Team)) {
  with_correction((ann, _, _) => {
    ann.enter(roster("r/3", ["tia"]))
    ann.sync()
    backup = back_up()
    var team = Team { ann, bo: Tablet("bo"), sue: Tablet("sue") }
    team.sue.enter(split("r/2", "r/1", ["rex"]))  // The server has this already.
    team.ann.enter(roster("r/4", ["uma", "pam2"]))
    team.ann.sync()
    team.bo.sync()
    team.bo.enter(answer("person:uma", 8, [("age", "30"), ("job", "nurse")]))
    team.sue.enter(merge("pam2", "pam"))
    team.sue.sync()

    restore(backup)
    team.bo.sync()
    team.sue.sync()
    scenario(edit team)
  })
}

test "after a restore, an answer and a merge wait for the roster that they need" {
  with_work_waiting(team => {
    team.ann.sync()
    team.bo.enter(answer("person:uma", 0, [("age", "31")]))
    team.bo.sync()
    team.sue.sync()
    expect answers_on("person:uma") == ["age: bo=31", "job: bo=nurse"]
    expect ask("bo", read_form("person:pam2")).contains(`"merged_into":"pam"`)
    expect totals("r/") == (4, 1, 4)

    latest = latest_version()
    team.ann.sync()
    team.bo.sync()
    team.sue.sync()
    expect latest_version() == latest
  })
}

test "an answer that has waited replaces nobody else's, and doesn't go if it's all out of date" {
  with_work_waiting(team => {
    team.ann.enter(answer("person:uma", 0, [("job", "cook")]))
    team.ann.sync()
    is_corrected = each(true, false)
    if is_corrected {
      team.bo.enter(answer("person:uma", 0, [("age", "31"), ("job", "vet")]))
    }

    latest = latest_version()
    for _ in 0..2 { team.bo.sync() }
    expect latest_version() == latest + 1
    expect answers_on("person:uma")[1]
      == "job? ann=cook bo={if is_corrected { "vet" } else { "nurse" }}"
  })
}

test "an answer that has waited replaces no later one, whenever a merge brings the two together" {
  delay = 50ms * each(0..24)
  with_work_waiting(team => {
    team.ann.sync()
    team.bo.enter(answer("person:tia", 0, [("age", "31")]))
    pair = each(merge("uma", "tia"), merge("tia", "uma"))
    _ = tasks.all(
      () => team.bo.sync(),
      () => {
        wait(delay)
        upload("sue", pair)
      },
    )

    answers = answers_on("person:tia")
    expect answers[0].contains("bo=31") and answers[1] == "job: bo=nurse"
  })
}

test "a new push is refused if its person has had a merge since `read_at`, but a resend isn't" {
  with_server(() => {
    _ = upload("ann", roster("h1", ["al", "al2", "bea"]))
    change = answer(each("person:al", "person:al2"), 0, [("age", "9")])
    ack = ask("bo", push(1, change, read_at: 1))
    _ = upload("sue", merge("al2", "al"))
    expect is_ack(ack) and ask("bo", push(1, change, read_at: 1)) == ack

    _ = connect("bo")
    expect is_error(last_words("bo", frame(push(2, change, read_at: 2)))[0], "merged_since")
    close("bo")
    expect is_ack(ask("bo", push(2, answer("person:bea", 0, [("age", "9")]), read_at: 2)))
    expect is_ack(ask("bo", push(3, change, read_at: 3)))
  })
}

test "an answer that has waited stays out of date once the later one has been corrected" {
  with_work_waiting(team => {
    team.ann.sync()
    team.bo.enter(answer("person:uma", 0, [("age", "31")]))
    expect not team.bo.sync_within(3)
    _ = upload("cy", answer("person:uma", latest_version(), [("age", "32")]))
    team.bo.sync()
    expect answers_on("person:uma") == ["age: cy=32", "job: bo=nurse"]
  })
}

test "an answer that one folder accepted and another rejected goes once, wherever the signal drops" {
  set_time_limit(120s)
  (frames, is_accepted_first) = (each(0..=24), each(true, false))
  with_server(() => {
    var ann = Tablet("ann"), bo = Tablet("bo")
    empty = back_up()
    ann.enter(roster("r/4", ["uma"]))
    ann.sync()
    bo.sync()
    bo.enter(answer("person:uma", 0, [("age", "30")]))

    restore(empty)
    if is_accepted_first { ann.sync() }
    bo.sync()
    first = back_up()

    restore(empty)
    if not is_accepted_first { ann.sync() }
    _ = bo.sync_within(frames)
    ann.sync()
    if each(true, false) { expect bo.sync_within(frames) or frames < 24 }

    restore(first)
    ann.sync()
    bo.sync()
    expect whole_history().count(delta => delta.outcome is :answered(_)) == 1
  })
}

// Someone who uses a tablet. No two of their changes are alike, and no two answers have one value.
data Worker {
  tablet: Tablet,
  made: List<Change> = [],        // with the base 0
  people: List<Text> = [],        // all that they've ever listed or pulled
  seen: Map<Text, Text> = Map(),  // for each value, the JSON of all that they had seen on giving it
}

fn Worker.make_change(edit self, id: Str, edit rng: random.Rng) {
  change = if @people.is_empty() or rng.below(5) == 0 {
    @people.push(id)
    roster(if rng.below(2) == 0 { "r/1" } else { "q/1" }, [id, id])
  } else if rng.below(5) == 0 {
    split("r/1", "r/{id}", [@people[rng.below(@people.size)]])
  } else if @tablet.name == "sue" and rng.below(2) == 0 {
    merge(@people[rng.below(@people.size)], @people[@people.size - 1])
  } else {
    person = @people[@people.size - 1 - rng.below(min(@people.size, 2))]  // whom a restore may lose
    pulled = @tablet.deltas.map(delta => json.encode((delta.change, delta.outcome))).join("")
    @seen[id] = pulled + json.encode(@made)
    base = @tablet.base_for(person)
    answer("person:{person}", base, [("age", Text(id)), ("q{rng.below(2)}", Text(id))])
  }

  made = without_base(change) else panic("it's well formed")
  if @made.has(made) { return }
  @made.push(made)
  @tablet.enter(change)
}

fn Worker.sync_within(edit self, frames: Int) {
  _ = @tablet.sync_within(frames)
  for delta in @tablet.deltas {
    :listed(listed) = delta.outcome else continue
    for person in listed.added { @people.push_unique("{person}") }
  }
}

fn whole_history() -> List<protocol.Delta> {
  var reader = Tablet("cy")
  reader.sync()
  reader.deltas
}

fn value_of(change: Change) -> Text? {
  :answer(answers) = change else return none
  Text(answers.answers.values()[0])
}

fn expect_nothing_overwritten_unseen(workers: [Worker]) {
  history = whole_history()
  for delta in history {
    :answered(answered) = delta.outcome else continue
    value = value_of(delta.change) else panic("it's an answer")
    seen = workers.filter_map(worker => copy worker.seen.get(value))[0]
    for version in answered.replaced.values().flat_map(versions => versions) {
      expect value_of(history[version - 1].change) is some(lost) and seen.contains(json.quote(lost))
    }
  }
}

fn is_same_work(one: Change, other: Change) -> Bool {
  one == other or (value_of(one) is not none and value_of(one) == value_of(other))
}

// They're in order, and only an answer or a merge that found no form is ever sent as a new change.
fn expect_each_change_once(worker: Worker, history: [protocol.Delta]) {
  own = history.filter(
    delta => delta.device == worker.tablet.name and json.encode(delta.change) != placeholder
  )
  var firsts = List<Change>()
  for at, delta in own {
    tries = own[..at].filter(earlier => is_same_work(earlier.change, delta.change))
    expect tries.all(earlier => json.encode(earlier.outcome) == rejected("unknown_form"))
    if tries.is_empty() or delta.change is not :answer(_) | :merge(_) {
      firsts.push(without_base(json.encode(delta.change)) else panic("it was saved"))
    }
  }

  expect firsts == worker.made
}

fn kept_form(form: Str) -> Text {
  kept = json.parse(ask("cy", read_form(form))).at("merged_into").opt_text() else return form
  "person:{kept}"
}

// Each merge has happened, and each person's question got the last answer that the worker gave it.
fn expect_no_work_lost(worker: Worker, history: [protocol.Delta]) {
  var last = Map<(Text, ids.QuestionId), Text>()
  for change in worker.made {
    match change {
      :merge(pair) => expect kept_form(pair.duplicate.form()) == kept_form(pair.into.form())
      :answer(given) => for id, value in given.answers { last[(kept_form(given.form), id)] = value }
      else => {}
    }
  }

  for (_, id), value in last {
    expect history.any(delta => {
      delta.outcome is :answered(_)
        and delta.change is :answer(saved)
        and saved.answers.get(id) is some(found)
        and found == value
    })
  }
}

const slips: List<Text> = [
  roster("r/1", ["Wyn"]),
  split("", "r/1", []),
  answer("household:r/1", 0, []),
  resolve("r/1", 0, "age", "9"),
  `{"type":"visit"}`,
]

fn work_through_restores(seed: u64) {
  with_server(() => {
    var rng = random.new(seed), backups: List<Backup> = [back_up()]
    var workers = [Tablet("ann", ids.HouseholdId("r/")), Tablet("bo"), Tablet("sue")].map(
      tablet => Worker { tablet }
    )
    for step in 0..80 {
      at = rng.below(workers.size)
      match rng.below(11) {
        0 => {
          expect_nothing_overwritten_unseen(workers)
          backups.push(back_up())
          restore(backups[rng.below(backups.size)])
        }
        1..=3 => workers[at].make_change("n{step}", edit rng)
        4..=6 => workers[at].sync_within(rng.below(20))
        7 => workers[at].tablet.enter(slips[rng.below(slips.size)])
        else => workers[at].sync_within(10_000)
      }
    }

    // Every roster is there after one round.
    for _ in 0..2 {
      for edit worker in workers { worker.tablet.sync() }
    }

    expect_nothing_overwritten_unseen(workers)
    history = whole_history()
    for worker in workers {
      expect_each_change_once(worker, history)
      expect_no_work_lost(worker, history)
    }
  })
}

test "through any restores and drops, each change arrives once and overwrites nothing unseen" (
  seed: u64,
) {
  work_through_restores(seed)
}

test "an area's tablet that has started afresh overwrites nothing unseen outside its area" {
  work_through_restores(16)
}
