// Answers, the conflicts between them, and how a supervisor resolves those.
import json
import tasks
import server/scenarios { close }
import ../testing/client { connect, send }
import ../testing/server { restart_after_power_loss, with_conflict, with_household }
import ../testing/wire {
  answer, is_ack, is_error, items, list_conflicts, outcome, pull, push, rejected, resolve, unmarked,
  versions,
}

with scenarios

// ## Answering

test "edits from one version combine, apart from a question that they answer differently" {
  with_household(() => {
    first = answer("household:h1", 1, [("rooms", "3"), ("water", "well"), ("roof", "tin")])
    second = answer("household:h1", 1, [("rooms", "4"), ("water", "well"), ("floor", "earth")])
    expect outcome(send("ann", push(1, first)))
      == `{"type":"answered","replaced":{},"conflicts":[]}`
    expect outcome(send("bo", push(1, second)))
      == `{"type":"answered","replaced":{},"conflicts":["rooms"]}`
    expect outcome(send("sue", push(2, answer("household:h1", 3, [("water", "tap")]))))
      == `{"type":"answered","replaced":{"water":[2,3]},"conflicts":[]}`
  })
}

test "when two answers arrive at once, whichever is second reports the conflict" {
  with_household(() => {
    acks = simulate(only: [], () => tasks.map(["ann", "bo"], device => {
      send(device, push(1, answer("person:al", 1, [("job", copy device)])))
    }))

    for ack in acks {
      expect ack.contains(`"conflicts":["job"]`) == ack.contains(`"version":3,`)
    }

    expect acks.count(ack => ack.contains(`"version":3,`)) == 1
  })
}

test "an edit needs a form that exists, and a base that the server has reached" {
  with_household(() => {
    for i, (form, base, reason) in [
      ("household:h1", 2, "future_base"),
      ("household:al", 1, "unknown_form"),
      ("person:h1", 1, "unknown_form"),
    ] {
      expect outcome(send("ann", push(i + 1, answer(form, base, [("age", "9")]))))
        == rejected(reason)
    }
  })
}

// ## Conflicts

test "a conflict is listed, even after a restart, until a supervisor resolves it" {
  with_conflict(() => {
    restart_after_power_loss()
    close("sue")
    _ = connect("sue")
    expect unmarked(send("sue", list_conflicts()))
      == `{"type":"conflicts","version":3,"conflicts":[{"form":"person:al","question":"age",`
        + `"answers":[{"value":"41","device":"ann","version":2},{"value":"14","device":"bo","version":3}]}]}`

    expect outcome(send("sue", push(2, resolve("person:al", 2, "age", "41"))))
      == rejected("unseen_answer")
    expect outcome(send("sue", push(3, resolve("person:al", 3, "job", "41"))))
      == rejected("no_conflict")
    expect outcome(send("sue", push(4, resolve("person:al", 9, "age", "41"))))
      == rejected("future_base")
    expect outcome(send("sue", push(5, resolve("person:al", 3, "age", "41"))))
      == `{"type":"resolved","replaced":[2,3]}`
    expect unmarked(send("sue", list_conflicts()))
      == `{"type":"conflicts","version":7,"conflicts":[]}`
    expect versions(send("sue", pull(6, "person:al"))) == [7]
  })
}

test "an enumerator can't list or resolve conflicts" {
  with_conflict(() => {
    expect is_error(send("ann", list_conflicts()), "forbidden")
    expect outcome(send("ann", push(2, resolve("person:al", 3, "age", "41"))))
      == rejected("not_a_supervisor")
  })
}

test "an answer that races with a resolution is never lost" {
  with_conflict(() => {
    _ = simulate(
      only: [],
      () => tasks.all(
        () => send("sue", push(2, resolve("person:al", 3, "age", "41"))),
        () => send("bo", push(2, answer("person:al", 3, [("age", "15")]))),
      ),
    )
    listing = send("sue", list_conflicts())
    expect listing.contains(`"value":"15"`) and listing.contains(`"value":"41"`)
  })
}

test "conflicts come in pages" {
  with_household(() => {
    for device in ["ann", "bo"] {
      for i, form in ["person:al", "person:bea"] {
        answers = List.filled_by<(Text, Text)>(150, n => ("q{n}", copy device))
        expect is_ack(send(device, push(i + 1, answer(form, 1, answers))))
      }
    }

    first = json.parse(send("sue", list_conflicts()))
    rest = json.parse(send("sue", list_conflicts(first.at("next").text())))
    expect rest.at("next").opt_text() is none

    var listed = List<Text>()
    for item in first.at("conflicts").items() { listed.push(item.json()) }
    for item in rest.at("conflicts").items() { listed.push(item.json()) }
    expect listed.size == 300 and Set.of(listed).size == 300
  })
}

test "a supervisor who resolves each page of conflicts before asking for the next misses none" {
  with_household(() => {
    // These are large enough that a page ends before its 200th item.
    for device in ["ann", "bo"] {
      answers = List.filled_by<(Text, Text)>(100, n => ("q{n}", device.pad_end(1_024)))
      expect is_ack(send(device, push(1, answer("person:al", 1, answers))))
    }

    var cursor: Text = "", seq = 1, pages = 0
    loop {
      page = json.parse(send("sue", list_conflicts(cursor)))
      pages += 1
      for item in page.at("conflicts").items() {
        seq += 1
        change = resolve("person:al", page.at("version").int(), item.at("question").text(), "x")
        expect outcome(send("sue", push(seq, change))) == `{"type":"resolved","replaced":[2,3]}`
      }

      cursor = page.at("next").opt_text() else break
    }

    expect pages > 1 and seq == 101 and items(send("sue", list_conflicts()), "conflicts").is_empty()
  })
}
