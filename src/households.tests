fn household(id: ids.Id) -> HouseholdId { HouseholdId(id) }

fn people(names: [ids.Id]) -> List<PersonId> { names.map(name => PersonId(name)) }

fn roster(id: ids.Id, names: [ids.Id]) -> Roster {
  Roster { household: household(id), people: Set.of(people(names)) }
}

fn split(from: ids.Id, into: ids.Id, names: [ids.Id]) -> Split {
  Split { from: household(from), into: household(into), people: Set.of(people(names)) }
}

fn crowd(size: Size) -> List<ids.Id> { List.filled_by<ids.Id>(size, i => "p{i}") }

test "rosters of one household add up, and leaving someone out doesn't remove them" {
  var all = Households()
  expect all.list(roster("h1", ["al", "bea"])).added == people(["al", "bea"])
  expect all.list(roster("h1", ["bea", "cy"])) == Listed { added: people(["cy"]), elsewhere: [] }
  expect all.occupants(household("h1")) == people(["al", "bea", "cy"])
}

test "someone who is listed at two addresses stays at the first" {
  var all = Households()
  _ = all.list(roster("h1", ["al"]))
  listed = all.list(roster("h2", ["al", "bea"]))
  expect listed.elsewhere == [Residence { person: PersonId("al"), household: household("h1") }]
  expect all.occupants(household("h1")) == people(["al"])
  expect all.occupants(household("h2")) == people(["bea"])
}

test "an empty roster records a vacant household" {
  var all = Households()
  _ = all.list(roster("h1", []))
  expect all.has(household("h1")) and not all.has(household("h2"))
}

test "a roster that would overfill a household adds nobody" {
  var all = Households()
  _ = all.list(roster("h1", crowd(max_occupants - 1)))
  expect all.list(roster("h1", ["al", "bea"])) fails Rejection { reason: :household_full }
  expect all.home_of(PersonId("al")) is none
  expect all.list(roster("h1", ["p0", "al"])).added == people(["al"])
}

test "a roster may list as many people as a household holds, wherever they live, and no more" {
  var all = Households()
  _ = all.list(roster("h1", crowd(max_occupants)))
  expect all.list(roster("h2", crowd(max_occupants + 1))) fails Rejection {
    reason: :household_full,
  }

  expect not all.has(household("h2"))
  expect all.list(roster("h2", crowd(max_occupants))).elsewhere.size == max_occupants
}

test "an old roster doesn't undo a split" {
  var all = Households()
  _ = all.list(roster("h1", ["al", "bea", "cy"]))
  _ = all.split(split("h1", "h2", ["bea", "cy"]))

  listed = all.list(roster("h1", ["al", "bea", "cy", "dot"]))
  expect listed.elsewhere.map(residence => residence.person) == people(["bea", "cy"])
  expect all.occupants(household("h1")) == people(["al", "dot"])
  expect all.occupants(household("h2")) == people(["bea", "cy"])
}

test "a split moves nobody if one of its people has left or was never there" {
  var all = Households()
  _ = all.list(roster("h1", ["al", "bea", "cy"]))
  _ = all.split(split("h1", "h2", ["cy"]))

  missing: ids.Id = each("cy", "nobody")
  expect all.split(split("h1", "h3", ["bea", missing])) fails Rejection { reason: :not_an_occupant }
  expect all.occupants(household("h1")) == people(["al", "bea"])
  expect not all.has(household("h3"))
}

test "a split can be undone, which leaves a vacant household" {
  var all = Households()
  _ = all.list(roster("h1", ["al", "bea"]))
  _ = all.split(split("h1", "h2", ["bea"]))
  _ = all.split(split("h2", "h1", ["bea"]))
  expect all.occupants(household("h1")) == people(["al", "bea"])
  expect all.has(household("h2")) and all.occupants(household("h2")).is_empty()
}

test "a split that would overfill a household moves nobody" {
  var all = Households()
  _ = all.list(roster("h1", ["al", "bea"]))
  _ = all.list(roster("h2", crowd(max_occupants - 1)))
  expect all.split(split("h1", "h2", ["al", "bea"])) fails Rejection { reason: :household_full }
  expect all.occupants(household("h1")) == people(["al", "bea"])
  _ = all.split(split("h1", "h2", ["al"]))
}

fn Households.merge_ids(edit self, retired: ids.Id, kept: ids.Id) {
  @merge(PersonId(retired), PersonId(kept), 1)
}

fn aliases(pairs: [(ids.Id, ids.Id)]) -> changes.Aliases {
  Map.of(pairs, ((retired, kept)) => (PersonId(retired), PersonId(kept)))
}

// Al lives in h1 with Bea, and was also listed in h2 as al2 and al3.
fn with_duplicates() -> Households {
  var all = Households()
  _ = all.list(roster("h1", ["al", "bea"]))
  _ = all.list(roster("h2", ["al2", "al3"]))
  all.merge_ids("al3", "al2")
  all.merge_ids("al2", "al")
  all
}

test "a merge takes the duplicate out of their household, which may leave it vacant" {
  all = with_duplicates()
  expect all.count(none) == Count { households: 2, vacant: 1, people: 2 }
  expect all.occupants(household("h1")) == people(["al", "bea"])
  expect all.locate(PersonId("al3")) == household("h1")
}

test "a roster never adds a retired id again" {
  var all = with_duplicates()
  expect all.list(roster("h2", ["al3", "al", "cy"])) == Listed {
    added: people(["cy"]),
    elsewhere: people(["al3", "al"])
      .map(person => Residence { person, household: household("h1") }),
    aliases: aliases([("al3", "al")]),
  }

  expect all.list(roster("h1", ["al2"]))
    == Listed { added: [], elsewhere: [], aliases: aliases([("al2", "al")]) }
  expect all.count(none).people == 3
}

test "a split that names a retired id moves the kept person, from where they live" {
  var all = with_duplicates()
  expect all.split(split("h2", "h3", ["al3"])) fails Rejection { reason: :not_an_occupant }
  expect all.split(split("h1", "h3", ["al3"])).aliases == aliases([("al3", "al")])
  expect all.occupants(household("h3")) == people(["al"])
  expect all.occupants(household("h1")) == people(["bea"])
}

test "someone whom a split names by several ids takes one place" {
  var all = with_duplicates()
  _ = all.list(roster("h3", crowd(max_occupants - 1)))
  expect all.split(split("h1", "h3", ["al2", "bea"])) fails Rejection { reason: :household_full }
  _ = all.split(split("h1", "h3", ["al2", "al", "al3"]))
  expect all.count(household("h3")).people == max_occupants
}

test "the store refuses a change that would leave someone uncounted" {
  var before = Households()
  _ = before.list(roster("h1", ["al"]))

  var after = copy before
  _ = after.list(roster("h2", ["bea"]))
  expect after.keeps_everyone(before)

  match each(0..4) {
    0 => after.people.remove(PersonId("al"))
    1 => after.households.remove(household("h1"))
    2 => after.merge_ids("al", "nobody")
    else => after.people.put(PersonId("al"), Person { home: household("nowhere") })
  }

  expect not after.keeps_everyone(before)
}
