// Who lives where, and how they're counted.
import random
import tasks
import server/scenarios { close, write_bytes }
import ../testing/client { area, ask, connect, history_of, home_of, send, totals, upload }
import ../testing/server { restart_after_power_loss, with_household, with_server }
import ../testing/wire {
  answer, bodies, counts, frame, is_ack, is_error, items, outcome, pull, push, read_form,
  read_totals, rejected, roster, split, unmarked, versions,
}

with scenarios

// ## Rosters and splits

test "of two splits that take the same person at once, one happens and the other is rejected" {
  with_server(() => {
    for device in ["ann", "bo", "sue"] { _ = connect(device) }
    _ = send("sue", push(1, roster("h1", ["al", "bea", "cy"])))
    acks = simulate(
      only: [],
      () => tasks.all(
        () => send("ann", push(1, split("h1", "h2", ["al", "bea"]))),
        () => send("bo", push(1, split("h1", "h3", ["cy", "bea"]))),
      ),
    )
    expect [outcome(acks.0), outcome(acks.1)].sorted()
      == [`{"type":"moved"}`, rejected("not_an_occupant")]
    expect [totals(), totals("h1")] == [(2, 0, 3), (1, 0, 1)]
  })
}

test "a stale split reverses a supervisor's undoing, and still counts everyone once" {
  with_server(() => {
    _ = upload("ann", roster("u/1", ["abe", "bel", "cal"]))
    for (device, from, into) in [
      ("ann", "u/1", "u/2"),
      ("sue", "u/2", "u/1"),
      ("bo", "u/1", "u/3"),
    ] {
      expect upload(device, split(from, into, ["cal"])) == `{"type":"moved"}`
    }

    expect home_of("cal") == "u/3" and totals("u/") == (3, 1, 3)
  })
}

test "a split's household starts blank, and answers for one that a split didn't make are rejected" {
  with_household(() => {
    _ = send("ann", push(1, answer("household:h1", 1, [("rooms", "3")])))
    _ = send("ann", push(2, split("h1", "h2", ["al"])))
    expect unmarked(send("ann", read_form("household:h2")))
      == `{"type":"form","version":3,"occupants":["al"],"questions":[]}`

    expect outcome(send("bo", push(1, split("h1", "h3", ["al"])))) == rejected("not_an_occupant")
    expect outcome(send("bo", push(2, answer("household:h3", 1, [("rooms", "1")]))))
      == rejected("unknown_form")
    expect versions(send("bo", pull(0, "household:h3"))) == [4, 5]
  })
}

test "repeated ids count once, and a split with nothing to move doesn't hold up later work" {
  with_server(() => {
    listing = push(1, roster("t/1", ["wyn", "vic", "wyn"]))
    ack = ask("cy", listing)
    expect is_ack(ack) and outcome(ack) == `{"type":"listed","added":["wyn","vic"],"elsewhere":[]}`
    expect upload("cy", split("t/1", "t/2", ["wyn", "wyn"])) == `{"type":"moved"}`
    expect totals("t/") == (2, 0, 2)

    frames = [
      push(3, split("t/1", "t/3", [])),
      push(4, split("t/1", "t/1", ["vic"])),
      push(5, split("t/1", "t/1", ["wyn"])),
      push(6, roster("t/4", ["xia"])),
    ].flat_map(request => frame(request))
    for _ in 0..2 {
      _ = connect("cy")
      expect bodies(write_bytes("cy", frames, 10s).bytes()).map(reply => outcome(reply))
        == List.filled(3, rejected("nothing_to_move"))
          + [`{"type":"listed","added":["xia"],"elsewhere":[]}`]
      close("cy")

      expect ask("cy", listing) == ack and totals("t/") == (3, 0, 3)
      expect items(ask("bo", pull(0)), "deltas")[0].contains(`"people":["wyn","vic"]`)
      expect history_of("household:t/1") == [1, 2, 3, 4, 5] and area("t/").0 == [1, 2, 3, 4, 5, 6]
      restart_after_power_loss()
    }
  })
}

test "any roster or split of good ids is acknowledged, as if each id came just once" (seed: u64) {
  with_server(() => {
    var rng = random.new(seed)
    _ = connect("ann")
    for seq in 1..=20 {
      named = List.filled_by(rng.below(5), _ => "p{rng.below(3)}")
      var once = List<Text>()
      for id in named { once.push_unique(id) }
      (from, into, is_split) = ("h{rng.below(3)}", "h{rng.below(3)}", rng.below(2) == 0)
      spellings = [named, once].map(people => if is_split {
        split(from, into, people)
      } else {
        roster(from, people)
      })

      ack = send("ann", push(seq, spellings[0]))
      expect is_ack(ack) and spellings.all(change => send("ann", push(seq, change)) == ack)
      expect send("ann", pull(seq - 1)).contains(spellings[1])
      expect (outcome(ack) == rejected("nothing_to_move"))
        == (is_split and (named.is_empty() or from == into))
    }
  })
}

// ## Totals

test "a stale roster counts nobody twice, in the census or in any area" {
  with_server(() => {
    for device in ["ann", "bo", "sue"] { _ = connect(device) }
    expect send("sue", read_totals())
      == `{"type":"totals","version":0,"households":0,"vacant":0,"people":0}`
    expect is_error(send("ann", read_totals()), "forbidden")

    _ = send("ann", push(1, roster("north/1", ["al", "bea", "cy"])))
    _ = send("ann", push(2, split("north/1", "south/1", ["bea", "cy"])))
    expect outcome(send("bo", push(1, roster("north/1", ["al", "bea", "cy", "dot"]))))
      == `{"type":"listed","added":["dot"],"elsewhere":[{"person":"bea","household":"south/1"},`
        + `{"person":"cy","household":"south/1"}]}`
    expect [totals(), totals("north/"), totals("south/1"), totals("west/")]
      == [(2, 0, 4), (1, 0, 2), (1, 0, 2), (0, 0, 0)]
  })
}

test "a household is vacant while nobody lives in it, however that came about" {
  with_server(() => {
    for device in ["ann", "bo", "cy"] { _ = connect(device) }
    _ = send("ann", push(1, roster("h1", ["al"])))
    _ = send("cy", push(1, roster("n/h1", ["dee", "eli"])))
    _ = send("cy", push(2, split("n/h1", "n/h2", ["eli"])))
    expect outcome(send("bo", push(1, split("n/h1", "n/h3", ["eli"]))))
      == rejected("not_an_occupant")
    _ = send("bo", push(2, roster("n/h3", ["eli"])))
    expect [totals("n/"), totals(), totals("x/")] == [(3, 1, 2), (4, 1, 3), (0, 0, 0)]

    _ = send("cy", push(3, split("n/h2", "n/h1", ["eli"])))
    expect totals("n/") == (3, 2, 2)
    _ = send("bo", push(3, roster("n/h3", ["fay"])))
    expect totals("n/") == (3, 1, 3)
    restart_after_power_loss()
    expect totals("n/") == (3, 1, 3)
  })
}

test "totals that are read during a split count everyone once" {
  with_household(() => {
    (_, seen) = simulate(
      only: [],
      () => tasks.all(
        () => send("ann", push(1, split("h1", "h2", ["al", "bea"]))),
        () => send("sue", read_totals()),
      ),
    )
    expect counts(seen) is (1, 0, 2) | (2, 1, 2)
  })
}
