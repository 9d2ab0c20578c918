// A mark tells a tablet whether the server still has the history that it pulled.
import random
import server/scenarios { start, write_bytes }
import ../testing/backups { Backup, back_up, restore }
import ../testing/client { ask, connect, is_welcomed, last_words, send, told_to_stranger }
import ../testing/server { restart_after_power_loss, with_server }
import ../testing/wire {
  answer, bodies, frame, hello, is_ack, is_error, items, list_conflicts, mark_of, outcome, pull,
  push, read_form, roster, unmarked, versions,
}

with scenarios

test "after a restore, a tablet that pulled what was lost can't overwrite an answer unseen" {
  with_server(() => {
    expect is_ack(ask("ann", push(1, roster("h1", ["al"]))))
    backup = back_up()
    expect is_ack(ask("ann", push(2, roster("h2", ["bea"]))))
    mark = mark_of(ask("bo", pull(0)))

    restore(backup)
    expect is_ack(ask("sue", push(1, answer("person:al", 1, [("age", "41")]))))
    stale = frame(hello("bo", mark)) + frame(push(1, answer("person:al", 2, [("age", "14")])))
    replies = bodies(write_bytes("stale", stale, 10s).bytes())
    expect ask("sue", read_form("person:al")).contains(`"value":"41"`)
    expect replies.size == 1 and is_error(replies[0], "history_changed")
  })
}

// A history is a list of the steps that made its changes, so no two changes are alike.
data Held { mark: Text, history: List<Int> }

test "a tablet is welcomed just when the server has all of the history that it read" (seed: u64) {
  with_server(() => {
    expect is_ack(ask("ann", push(1, roster("h1", ["al"]))))
    reads = [pull(0), pull(0, "person:al"), read_form("person:al"), list_conflicts()]
    var rng = random.new(seed), history: List<Int> = [0], held = List<Held>()
    var backups: List<(Backup, List<Int>)> = [(back_up(), copy history)]
    for step in 1..=12 {
      match rng.below(6) {
        0 => backups.push((back_up(), copy history))
        1 => {
          (backup, saved) = backups[rng.below(backups.size)]
          restore(backup)
          history = saved
        }
        2 => restart_after_power_loss()
        else => {
          history.push(step)
          expect is_ack(ask("ann", push(history.size, roster("h{step}", []))))
        }
      }

      held.push(Held { mark: mark_of(ask("sue", reads[rng.below(reads.size)])), history })
      for tablet in held {
        expect is_welcomed("bo", tablet.mark) == history.starts_with(tablet.history)
      }
    }
  })
}

test "marks last through restarts, and a restore stops just those whose history it lost" {
  with_server(() => {
    expect is_ack(ask("ann", push(1, roster("h1", ["al"]))))
    a = mark_of(ask("bo", pull(0)))
    backup = back_up()
    expect is_ack(ask("ann", push(2, roster("h2", ["bea"]))))
    expect is_welcomed("bo", a)
    (b, c) = (mark_of(ask("bo", pull(1))), mark_of(ask("sue", list_conflicts())))

    scenarios.kill()
    start([])
    expect is_welcomed("bo", a) and is_welcomed("bo", b) and is_welcomed("sue", c)

    restore(backup)
    expect not is_welcomed("bo", b)
    expect ask("cy", push(1, answer("person:al", 1, [("age", "41")]))).contains(`"version":2,`)
    stale = frame(hello("bo", b)) + frame(push(1, answer("person:al", 2, [("age", "14")])))
    replies = last_words("stale", stale)
    expect replies.size == 1 and is_error(replies[0], "history_changed")
    expect not is_welcomed("sue", c)
    expect unmarked(ask("sue", read_form("person:al")))
      == `{"type":"form","version":2,"household":"h1","questions":[{"question":"age",`
        + `"is_conflict":false,"answers":[{"value":"41","device":"cy","version":2}]}]}`

    restart_after_power_loss()
    expect not is_welcomed("bo", b) and not is_welcomed("bo", "nonsense")
    expect is_error(told_to_stranger(hello("eve", b)), "bad_token")
    expect send("bo", hello("bo", a))
      == `{"type":"welcome","device":"bo","role":"enumerator","acked":0}`
    expect send("bo", push(1, answer("person:al", 0, [("age", "14")]))).contains(`"version":3,`)
    expect items(send("bo", read_form("person:al")), "questions") == [
      `{"question":"age","is_conflict":true,"answers":[{"value":"41","device":"cy","version":2},`
        + `{"value":"14","device":"bo","version":3}]}`,
    ]
  })
}

test "the mark of an empty census is always good, and a text that's nearly a mark never is" {
  with_server(() => {
    empty = mark_of(ask("bo", pull(0)))
    expect is_ack(ask("ann", push(1, roster("h1", ["al"]))))
    mark = mark_of(ask("bo", pull(0)))
    expect is_welcomed("bo", empty) and is_welcomed("bo", mark)

    rest = mark[1..]
    for text in [
      "",
      "0",
      "1",
      "1-",
      "é",
      "1".repeat(900),
      mark[..mark.size - 1],
      mark.upper_ascii(),
    ] {
      expect not is_welcomed("bo", text)
    }

    for version in ["", "0", "2", "01", "+1", "-1", " 1", "{Int.max_value()}", "9".repeat(20)] {
      expect not is_welcomed("bo", version + rest)
    }

    expect not is_welcomed("bo", mark + "0")
  })
}

test "a page's mark stands for the history up to its `through`, and no further" {
  with_server(() => {
    large = List.filled_by<(Text, Text)>(200, i => ("q{i}", "x".repeat(1_000)))
    expect is_ack(ask("ann", push(1, answer("person:al", 0, large))))
    backup = back_up()
    expect is_ack(ask("ann", push(2, answer("person:al", 0, [("age", "9")]))))
    page = ask("bo", pull(0, each<Text?>(none, "person:al")))
    expect page.contains(`"through":1,`) and page.contains(`"more":true`)

    restore(backup)
    expect is_welcomed("bo", mark_of(page))
  })
}

test "a tablet that starts afresh as PROTOCOL.md says loses no work, and overwrites no answer" {
  with_server(() => {
    expect is_ack(ask("bo", push(1, roster("h1", ["al"]))))
    backup = back_up()
    expect is_ack(ask("bo", push(2, roster("h2", ["bea"]))))
    mark = mark_of(ask("bo", pull(0)))

    restore(backup)
    expect is_ack(ask("ann", push(1, answer("person:al", 1, [("age", "41")]))))
    expect not is_welcomed("bo", mark)

    // Bo's second change was lost, and his third, an age with base 2, was never sent.
    expect connect("bo") == 1
    expect versions(send("bo", pull(0))) == [1, 2]
    expect is_ack(send("bo", push(2, roster("h2", ["bea"]))))
    expect outcome(send("bo", push(3, answer("person:al", 0, [("age", "14")]))))
      == `{"type":"answered","replaced":{},"conflicts":["age"]}`
    expect is_welcomed("bo", mark_of(send("bo", pull(2))))
  })
}
