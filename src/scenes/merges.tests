// A supervisor merges two ids that are one person, while tablets go on using both.
import json
import tasks
import server/scenarios { close, start }
import ../testing/backups { restore }
import ../testing/client {
  answers_on, ask, connect, fill_form, history_of, last_words, latest_version, send, totals, upload,
}
import ../testing/old_folders { backup_of, data_before_merges, expect_one_gus, gus_merged }
import ../testing/server { restart_after_power_loss, with_conflict, with_server }
import ../testing/wire {
  answer, frame, hello, is_ack, is_error, items, merge, outcome, pull, push, read_form, rejected,
  resolve, roster, split, versions,
}

with scenarios

// From version 9 of an older server's data, Ann lists Gus and answers for him in 10 and 11, and Bo
// does the same as gus2 in 12 and 13. Two merges are rejected, in 14 and 15.
fn with_duplicate(scenario: fn()) {
  with_server(() => {
    restore(backup_of(data_before_merges))
    _ = upload("ann", roster("s/h1", ["gus", "hal"]))
    _ = upload("ann", answer("person:gus", 10, [("age", "30"), ("job", "smith")]))
    _ = upload("bo", roster("s/h2", ["gus2"]))
    _ = upload("bo", answer("person:gus2", 12, [
      ("age", "31"),
      ("born", "leeds"),
      ("job", "smith"),
    ]))
    expect upload("ann", merge("gus2", "gus")) == rejected("not_a_supervisor")
    expect upload("sue", merge("zed", "gus")) == rejected("unknown_form")
    expect totals("s/") == (2, 0, 3)
    scenario()
  })
}

test "merged ids stay one person, whatever tablets send under either, and through a second merge" {
  with_duplicate(() => {
    ack = ask("sue", push(2, merge("gus2", "gus")))
    expect ack == `{"type":"ack","seq":2,"version":16,"outcome":` + gus_merged + "}"
    expect totals("s/") == (2, 1, 2)
    expect answers_on("person:gus")
      == ["age? ann=30 bo=31", "born: bo=leeds", "job: ann=smith bo=smith"]
    expect ask("sue", push(2, merge("gus2", "gus"))) == ack
    expect upload("sue", merge("gus", "gus2")) == rejected("same_person")

    // Versions 18 to 20
    expect upload("bo", roster("s/h2", ["gus2"]))
      == `{"type":"listed","added":[],"elsewhere":[{"person":"gus2","household":"s/h1"}],`
        + `"aliases":{"gus2":"gus"}}`
    expect upload("bo", split("s/h2", "s/h3", ["gus2"])) == rejected("not_an_occupant")
    expect upload("cy", split("s/h1", "s/h3", ["gus", "gus2"]))
      == `{"type":"moved","aliases":{"gus2":"gus"}}`
    expect items(ask("bo", read_form("household:s/h3")), "occupants") == [`"gus"`]
    expect totals("s/") == (3, 1, 2)

    // Versions 21 and 22
    expect upload("cy", answer("person:gus", 15, [("born", "york")]))
      == `{"type":"answered","replaced":{},"conflicts":["born"]}`
    expect upload("bo", answer("person:gus2", 21, [("job", "baker")]))
      == `{"type":"answered","replaced":{"job":[13]},"conflicts":["job"],"aliases":{"gus2":"gus"}}`
    expect answers_on("person:gus")[1..] == ["born? bo=leeds cy=york", "job? ann=smith bo=baker"]

    // Versions 23 to 25
    expect upload("sue", resolve("person:gus", 15, "age", "30")) == rejected("unseen_answer")
    expect upload("sue", resolve("person:gus", 23, "age", "30"))
      == `{"type":"resolved","replaced":[11,13]}`
    expect upload("cy", answer("person:gus", 24, [("age", "32")]))
      == `{"type":"answered","replaced":{"age":[24]},"conflicts":[]}`

    // Versions 26 and 27
    _ = upload("ann", roster("n/h2", ["gus3"]))
    expect upload("sue", merge("gus2", "gus3"))
      == `{"type":"merged","retired":"gus","kept":"gus3","left":"s/h3","answers":{`
        + `"age":[{"value":"32","device":"cy","version":25}],`
        + `"born":[{"value":"leeds","device":"bo","version":13},`
        + `{"value":"york","device":"cy","version":21}],`
        + `"job":[{"value":"smith","device":"ann","version":11},`
        + `{"value":"baker","device":"bo","version":22}]},"conflicts":["born","job"]}`

    expect_one_gus()
    scenarios.kill()
    start([])
    expect_one_gus()
  })
}

test "the duplicate may have 1,000 answers, and the kept person any number" {
  with_server(() => {
    _ = upload("ann", roster("w/h1", ["ivy", "jo", "kit"]))
    fill_form("person:ivy", 1_001)
    fill_form("person:jo", 1_000)
    expect upload("sue", merge("ivy", "kit")) == rejected("form_too_large")
    expect totals("w/") == (1, 0, 3)
    expect upload("sue", merge("jo", "ivy")).starts_with(`{"type":"merged"`)
    expect totals("w/") == (1, 0, 2)
  })
}

test "two ids that each have over 1,000 answers can't be merged either way" {
  with_server(() => {
    _ = upload("ann", roster("u/1", ["abe", "bel"]))
    for form in ["person:abe", "person:bel"] { fill_form(form, 1_001) }
    for pair in [merge("abe", "bel"), merge("bel", "abe")] {
      expect upload("sue", pair) == rejected("form_too_large")
    }

    expect latest_version() == 15 and totals("u/") == (1, 0, 2)
  })
}

test "a merge is rejected for the first reason that applies, and is then in no form's history" {
  with_server(() => {
    _ = upload("ann", roster("h1", ["ivy"]))
    fill_form("person:ivy", 1_001)
    forms = ["household:h1", "person:ivy", "person:zed"]
    before = forms.map(form => history_of(form))
    for (device, duplicate, into, reason) in [
      ("ann", "zed", "zed", "not_a_supervisor"),
      ("sue", "zed", "zed", "unknown_form"),
      ("sue", "ivy", "zed", "unknown_form"),
      ("sue", "ivy", "h1", "unknown_form"),
      ("sue", "ivy", "ivy", "same_person"),
    ] {
      expect upload(device, merge(duplicate, into)) == rejected(reason)
    }

    expect forms.map(form => history_of(form)) == before
  })
}

test "a supervisor can resolve under a retired id only if every side is their own" {
  with_server(() => {
    _ = upload("sue", roster("h1", ["al", "al2"]))
    _ = upload("sue", answer("person:al", 1, [("age", "41")]))
    _ = upload("sue", answer("person:al2", 2, [("age", "14"), ("job", "cook")]))
    _ = upload("bo", answer("person:al", 3, [("job", "baker")]))
    _ = upload("sue", merge("al2", "al"))
    expect upload("sue", resolve("person:al2", 5, "job", "cook")) == rejected("unseen_answer")
    expect upload("sue", resolve("person:al2", 5, "age", "41"))
      == `{"type":"resolved","replaced":[2,3],"aliases":{"al2":"al"}}`
    expect answers_on("person:al") == ["age: sue=41", "job? sue=cook bo=baker"]
  })
}

test "a form that's retired between two of its pages starts again, and skips no question" {
  with_server(() => {
    _ = upload("ann", roster("h1", ["al", "bea", "cy"]))
    fill_form("person:bea", 300)
    cursor = json.parse(ask("bo", read_form("person:bea"))).at("next").text()
    _ = upload("sue", merge("bea", each("al", "cy")))
    expect ask("bo", read_form("person:bea", cursor)) == ask("bo", read_form("person:bea"))
  })
}

test "merges, an answer and a roster that arrive at once leave one person with every answer" {
  with_duplicate(() => {
    sent = [
      ("sue", push(2, merge("gus2", "gus"))),
      ("sue", push(2, merge("gus2", "gus"))),
      ("cy", push(5, answer("person:gus", 15, [("born", "york")]))),
      ("ann", push(5, answer("person:gus2", 12, [("job", "smith")]))),
      ("bo", push(7, roster("s/h2", ["gus2"]))),
    ]
    for i, (device, _) in sent { _ = send("tablet-{i}", hello(device)) }
    acks = simulate(only: [], () => tasks.map_index(sent.size, i => send("tablet-{i}", sent[i].1)))
    expect acks.all(ack => is_ack(ack) and not ack.contains("rejected")) and acks[0] == acks[1]

    expect totals("s/") == (2, 1, 2)
    answers = answers_on("person:gus")
    expect answers[..2] == ["age? ann=30 bo=31", "born? bo=leeds cy=york"]

    // Once the forms are one, Ann's new answer takes the place of her first.
    was_first = json.parse(acks[3]).at("version").int() < json.parse(acks[0]).at("version").int()
    expect answers[2]
      == if was_first { "job: ann=smith bo=smith ann=smith" } else { "job: bo=smith ann=smith" }
  })
}

test "whatever fails, a merge is whole or absent, and a resend finishes the job" {
  with_conflict(() => {
    _ = send("ann", push(2, roster("h2", ["al2"])))
    _ = send("ann", push(3, answer("person:al2", 4, [("job", "baker")])))
    request = push(2, merge("al2", "al"))
    first = simulate(() => send("sue", request))

    restart_after_power_loss()
    close("sue")
    is_saved = connect("sue") == 2
    expect is_saved or not is_ack(first)
    for is_merged in [is_saved, true] {
      jobs = ["person:al", "person:al2"].map(form => answers_on(form).last() else "")
      if is_merged {
        expect totals() == (2, 1, 2) and jobs == List.filled<Text>(2, "job? ann=cook ann=baker")
      } else {
        expect totals() == (2, 0, 3) and jobs == ["job: ann=cook", "job: ann=baker"]
      }

      again = ask("sue", request)
      expect again.contains(`"version":6,"outcome":{"type":"merged"`)
      expect again == first or not is_ack(first)
    }
  })
}

test "a new push is refused if its person has had a merge since `read_at`, but a resend isn't" {
  with_server(() => {
    _ = upload("ann", roster("h1", ["al", "al2", "bea"]))
    change = answer(each("person:al", "person:al2"), 0, [("age", "9")])
    ack = ask("bo", push(1, change, read_at: 1))
    _ = upload("sue", merge("al2", "al"))
    expect is_ack(ack) and ask("bo", push(1, change, read_at: 1)) == ack

    _ = connect("bo")
    expect is_error(last_words("bo", frame(push(2, change, read_at: 2)))[0], "merged_since")
    close("bo")
    expect is_ack(ask("bo", push(2, answer("person:bea", 0, [("age", "9")]), read_at: 2)))
    expect is_ack(ask("bo", push(3, change, read_at: 3)))
  })
}

test "`read_at` isn't saved, is no bar to a household's form, and is checked for a resolution" {
  with_server(() => {
    _ = upload("ann", roster("r/1", ["pam", "pam2"]))
    _ = upload("sue", merge("pam2", "pam"))
    ack = ask("bo", push(1, answer("household:r/1", 0, [("rooms", "2")]), read_at: 0))
    expect outcome(ack) == `{"type":"answered","replaced":{},"conflicts":[]}`
    deltas = ask("bo", pull(2))
    expect versions(deltas) == [3] and not deltas.contains("read_at")

    ruling = resolve("person:pam", 0, "age", "41")
    _ = connect("sue")
    expect is_error(last_words("sue", frame(push(2, ruling, read_at: 0)))[0], "merged_since")
    close("sue")
    expect connect("sue") == 1
    expect outcome(send("sue", push(2, ruling))) == rejected("no_conflict")
      and latest_version() == 4
  })
}
