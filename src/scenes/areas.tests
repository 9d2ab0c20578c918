// A tablet pulls only the changes of the households whose ids begin with its prefix.
import json
import tasks
import server/scenarios { close, start }
import ../testing/backups { restore }
import ../testing/client {
  area, ask, connect, fill_form, history_of, is_welcomed, last_words, send, upload,
}
import ../testing/old_folders { backup_of, data_before_areas, south }
import ../testing/server { with_household, with_server }
import ../testing/wire {
  answer, frame, is_ack, is_error, mark_of, merge, pull, push, rejected, roster, split, unmarked,
  versions,
}

with scenarios

test "an area has just its own changes, from those that an older server saved too" {
  with_server(() => {
    restore(backup_of(data_before_areas))
    _ = upload("ann", roster("w/h1", ["ivy", "jo", "kit"]))
    fill_form("person:ivy", 1_001)
    fill_form("person:jo", 1_000)
    expect upload("sue", merge("ivy", "kit")) == rejected("form_too_large")
    expect upload("sue", merge("jo", "ivy")).starts_with(`{"type":"merged"`)

    expect area("s/") == (south, 41) and area("s/", 22) == ([23, 24, 25, 27], 41)
    expect mark_of(ask("ann", pull(0, prefix: "s/"))) == mark_of(ask("ann", pull(41)))
    expect area("s/h2") == ([12, 13, 16, 18, 19], 41) and area("h") == ([1, 2, 3], 41)
    expect area("n/h2") == ([5, 8, 26, 27], 41) and area("w/", 38) == ([39, 41], 41)
    expect unmarked(ask("ann", pull(0, prefix: "x/")))
      == `{"type":"deltas","deltas":[],"through":41,"more":false}`
  })
}

// Ann lists Lea and Max in e/1/a, Bo lists Ned in e/12/a and gives his age, and Cy gives the rooms
// in e/1/a. Those are versions 28 to 31.
fn with_two_areas(scenario: fn()) {
  with_server(() => {
    restore(backup_of(data_before_areas))
    _ = upload("ann", roster("e/1/a", ["lea", "max"]))
    _ = upload("bo", roster("e/12/a", ["ned"]))
    _ = upload("bo", answer("person:ned", 0, [("age", "7")]))
    _ = upload("cy", answer("household:e/1/a", 0, [("rooms", "3")]))
    scenario()
  })
}

test "an area's `through` is a base, and it has a person's answers while they live there" {
  with_two_areas(() => {
    expect area("e/1") == ([28, 29, 30, 31], 31) and area("e/1/") == ([28, 31], 31)

    // Versions 32 to 36
    expect upload("ann", answer("household:e/1/a", 31, [("rooms", "4")]))
      == `{"type":"answered","replaced":{"rooms":[31]},"conflicts":[]}`
    _ = upload("ann", split("e/1/a", "e/1/b", ["max"]))
    _ = upload("ann", answer("person:max", 31, [("age", "9")]))
    for form in ["household:e/1/zz", "person:nobody"] {
      expect upload("cy", answer(form, 0, [("age", "1")])) == rejected("unknown_form")
    }

    expect area("e/1/", 31) == ([32, 33, 34, 35], 36)

    // Versions 37 and 38
    _ = upload("ann", split("e/1/a", "f/1", ["lea"]))
    _ = upload("bo", answer("person:lea", 0, [("age", "50")]))
    expect area("e/1/", 36) == ([37], 38) and area("f/") == ([37, 38], 38)
  })
}

test "a tablet that does as PROTOCOL.md says overwrites no answer of someone who has moved in" {
  with_two_areas(() => {
    _ = upload("bo", split("e/12/a", "e/1/a", ["ned"]))
    expect area("e/1/") == ([28, 31, 32], 32)  // Bo's age for Ned, in 30, isn't among them.

    if each(true, false) {
      expect upload("cy", answer("person:ned", 0, [("age", "8")]))
        == `{"type":"answered","replaced":{},"conflicts":["age"]}`
    } else {
      expect history_of("person:ned") == [29, 30, 32]
      expect upload("cy", answer("person:ned", 32, [("age", "8")]))
        == `{"type":"answered","replaced":{"age":[30]},"conflicts":[]}`
    }
  })
}

test "an area's download carries on after a crash, with each change once and none of another's" {
  set_time_limit(120s)
  with_two_areas(() => {
    tablets = [
      ("ann", "household:e/1/a", connect("ann")),
      ("bo", "household:e/12/a", connect("bo")),
    ]
    for turn in 1..=450 {
      for (device, form, acked) in tablets {
        expect is_ack(send(device, push(acked + turn, answer(form, 0, [("rooms", "{turn}")]))))
      }
    }

    first = ask("cy", pull(31, prefix: "e/1/"))
    expect json.parse(first).at("more").bool()
    scenarios.kill()
    start([])
    expect is_welcomed("cy", mark_of(first))
    (rest, through) = area("e/1/", json.parse(first).at("through").int())
    expect versions(first) + rest == List.filled_by(450, i => 32 + 2 * i) and through == 931
  })
}

test "a prefix has to be one that totals would take, and can't come with a form" {
  with_two_areas(() => {
    for request in [
      pull(0, "household:e/1/a", "e/"),
      pull(0, prefix: ""),
      pull(0, prefix: "E/"),
      pull(0, prefix: "e".repeat(65)),
    ] {
      _ = connect("ann")
      replies = last_words("ann", frame(request))
      expect replies.size == 1 and is_error(replies[0], "bad_request")
      close("ann")
    }

    _ = connect("ann")
    expect is_error(send("ann", pull(32, prefix: "e/")), "future_version")
    expect versions(send("ann", pull(0, prefix: "e".repeat(64)))).is_empty()
  })
}

test "an answer that races with a split is in the area where its person lived as it arrived" {
  with_household(() => {
    (moved, answered, early) = simulate(
      only: [],
      () => tasks.all(
        () => send("ann", push(1, split("h1", "h2", ["al"]))),
        () => send("bo", push(1, answer("person:al", 1, [("age", "9")]))),
        () => send("sue", pull(0, prefix: "h2")),
      ),
    )
    expect is_ack(moved) and is_ack(answered)
    seen = versions(early) + area("h2", json.parse(early).at("through").int()).0
    if answered.contains(`"version":2,`) {
      expect area("h1").0 == [1, 2, 3] and seen == [3]
    } else {
      expect area("h1").0 == [1, 2] and seen == [2, 3]
    }
  })
}
