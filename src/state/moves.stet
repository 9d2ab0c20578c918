// What `State.receive` promises of rosters and splits, which households.stet applies.
part of state

import ../changes { Roster, Split }

spec fn State.keeps_roster_promises(self, before: State, roster: Roster, outcome: Outcome) -> Bool {
  // A roster adds its newcomers if there's room, and its outcome says who they were.
  is_done = if before.households.can_list(roster) {
    outcome is :listed(listed)
      and listed.added == before.households.newcomers(roster)
      and @households.has_settled(before.households, listed.added, roster.household)
      and @households.are_elsewhere(roster, listed.elsewhere)
      and before.households.merges.are_aliases(roster.people.keys(), listed.aliases)
  } else {
    outcome.is_rejected_as(:household_full)
  }

  // However many ids fit in a request, its outcome stays small enough to save, send and pull.
  is_small = if outcome is :listed(listed) {
    listed.added.size <= max_occupants and listed.elsewhere.size <= max_occupants
  } else {
    true
  }

  is_done and is_small and identical(@forms, before.forms)
}

spec fn State.keeps_split_promises(self, before: State, split: Split, outcome: Outcome) -> Bool {
  // A split happens unless something bars it, and then moves all of its people and nobody else.
  is_done = match before.households.bar_to_split(split) {
    none => outcome is :moved(moved)
      and before.households.merges.are_aliases(split.people.keys(), moved.aliases)
      and @households.has_settled(before.households, before.households.movers(split), split.into)
    some(reason) => outcome.is_rejected_as(reason)
  }

  is_done and identical(@forms, before.forms)
}

// Nobody leaves a household, except by a split that names them or a merge that retires them.
spec fn State.evicts_only_as_named(self, before: State, change: Change, outcome: Outcome) -> Bool {
  every person: PersonId {
    if before.households.home_of(person) is some(home) and @households.home_of(person) != home {
      (change is :split(split)
          and before.households.movers(split).has(person)
          and split.from == home
          and @households.home_of(person) == split.into)
        or (outcome is :merged(merged) and merged.retired == person)
    }
  }
}
