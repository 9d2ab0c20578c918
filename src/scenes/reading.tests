// Pulling deltas, and reading a form as it stands.
import json
import server/scenarios { close }
import ../testing/client { connect, send }
import ../testing/server { with_conflict, with_household }
import ../testing/wire {
  answer, is_ack, is_error, pull, push, read_form, roster, split, unmarked, versions,
}

with scenarios

// ## Pulls

test "a delta says who changed what, and what came of it" {
  with_household(() => {
    _ = send("ann", push(1, answer("person:al", 1, [("age", "9")])))
    reply = send("bo", pull(1))
    time = json.parse(reply).at("deltas").item(0).at("received_at").json()
    expect unmarked(reply)
      == `{"type":"deltas","deltas":[{"version":2,"device":"ann","seq":1,"received_at":`
        + time
        + `,"change":{"type":"answer","form":"person:al","base":1,"answers":{"age":"9"}},`
        + `"outcome":{"type":"answered","replaced":{},"conflicts":[]}}],"through":2,"more":false}`
    expect unmarked(send("bo", pull(2))) == `{"type":"deltas","deltas":[],"through":2,"more":false}`
    expect is_error(send("bo", pull(3)), "future_version")
    expect versions(send("bo", pull(0))) == [1, 2]
  })
}

test "a form's history has the changes that concern it, and follows a person through a split" {
  with_household(() => {
    for i, change in [
      answer("household:h1", 1, [("rooms", "3")]),
      split("h1", "h2", ["bea"]),
      answer("person:bea", 1, [("age", "30")]),
      roster("h1", ["al", "bea", "cy"]),
      split("h1", "h3", ["al", "bea"]),
    ] {
      expect is_ack(send("ann", push(i + 1, change)))
    }

    expect versions(send("bo", pull(0, "household:h1"))) == [1, 2, 3, 5, 6]
    expect versions(send("bo", pull(2, "household:h1"))) == [3, 5, 6]
    expect versions(send("bo", pull(0, "household:h2"))) == [3]
    expect versions(send("bo", pull(0, "person:al"))) == [1]
    expect versions(send("bo", pull(0, "person:bea"))) == [1, 3, 4]
    expect unmarked(send("bo", pull(4, "person:bea")))
      == `{"type":"deltas","deltas":[],"through":6,"more":false}`
  })
}

test "a download that drops resumes from the last page that arrived" {
  with_household(() => {
    // These are large enough to need several pages.
    answers = List.filled_by<(Text, Text)>(30, i => ("q{i}", "x".repeat(1_000)))
    for seq in 1..=12 {
      expect is_ack(send("ann", push(seq, answer("person:al", 1, answers))))
    }

    form = each<Text?>(none, "person:al")
    var received = List<Int>(), since = 0, pages = 0
    loop {
      reply = send("bo", pull(since, form))
      received += versions(reply)
      pages += 1
      page = json.parse(reply)
      since = page.at("through").int()
      if not page.at("more").bool() { break }

      _ = send("bo", pull(since, form))  // This reply is lost.
      close("bo")
      _ = connect("bo")
    }

    expect pages > 2 and received == List.filled_by(13, i => i + 1)
  })
}

// ## Forms

test "a form shows its answers, and where its people live" {
  with_conflict(() => {
    _ = send("ann", push(2, split("h1", "h2", ["al"])))
    expect unmarked(send("bo", read_form("household:h1")))
      == `{"type":"form","version":4,"occupants":["bea"],"questions":[]}`
    expect unmarked(send("bo", read_form("person:al")))
      == `{"type":"form","version":4,"household":"h2","questions":[`
        + `{"question":"age","is_conflict":true,"answers":[{"value":"41","device":"ann","version":2},`
        + `{"value":"14","device":"bo","version":3}]},`
        + `{"question":"job","is_conflict":false,"answers":[{"value":"cook","device":"ann","version":2}]}]}`
    expect is_error(send("bo", read_form("person:a")), "unknown_form")
  })
}

test "a long form comes in pages, without the questions of a form whose id begins the same" {
  with_household(() => {
    _ = send("ann", push(1, roster("h10", [])))
    _ = send("ann", push(2, answer("household:h10", 2, [("other", "x")])))
    for part in 0..2 {
      answers = List.filled_by<(Text, Text)>(150, n => ("q{part}-{n}", "x"))
      expect is_ack(send("ann", push(3 + part, answer("household:h1", 1, answers))))
    }

    first = json.parse(send("bo", read_form("household:h1")))
    rest = json.parse(send("bo", read_form("household:h1", first.at("next").text())))
    expect first.at("questions").items().count() == 200
    expect rest.at("questions").items().count() == 100 and rest.at("next").opt_text() is none
  })
}
