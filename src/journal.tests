import ./changes { Rejection, Roster }
import ./ids { HouseholdId }

fn entry(seq: Seq) -> Entry {
  Entry {
    device: "ann",
    seq,
    received_at: Moment.epoch(),
    change: :roster(Roster { household: HouseholdId("h1"), people: Set() }),
    outcome: :rejected(Rejection { reason: :household_full }),
  }
}

test "the store refuses a change that would rewrite history" {
  var before = Journal()
  _ = before.append(entry(1))

  var after = copy before
  _ = after.append(entry(2))
  expect after.only_grew_since(before)

  if each(true, false) { after.entries.remove(1) } else { after.entries.put(1, entry(3)) }
  expect not after.only_grew_since(before)
}
