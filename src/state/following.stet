// What `State.receive` promises to a tablet that pulls only one form, or only one area.
part of state

// ## Forms

// Whatever changes a form is in its history, so a tablet that pulls only that form misses nothing.
spec fn State.tells_histories(self, before: State) -> Bool {
  tells_answers = every form: FormId, id: QuestionId {
    if @forms.question(form, id) != before.forms.question(form, id) {
      @journal.has_in_history(form, @journal.version())
    }
  }

  tells_moves = every person: PersonId {
    if @households.home_of(person) is some(home) and before.households.home_of(person) != home {
      @journal.has_in_history(person.form(), @journal.version())
        and @journal.has_in_history(home.form(), @journal.version())
        and if before.households.home_of(person) is some(left) {
          @journal.has_in_history(left.form(), @journal.version())
        }
    }
  }

  tells_answers and tells_moves
}

// ## Areas

// A new change belongs to just the areas that PROTOCOL.md says.
spec fn State.is_in_just_its_areas(self, before: State, change: Change, ack: Ack) -> Bool {
  every area: HouseholdId {
    @journal.has_in_area(area, ack.version) == before.belongs(change, ack.outcome, area)
  }
}

// So a tablet that pulls only an area misses nothing that it needs.
spec fn State.tells_areas(self, before: State) -> Bool {
  // No earlier change leaves an area, or joins one.
  keeps_earlier = every area: HouseholdId, version: Version {
    if version <= before.journal.version() {
      @journal.has_in_area(area, version) == before.journal.has_in_area(area, version)
    }
  }

  // An area is told of everyone who comes or goes.
  tells_moves = every area: HouseholdId, person: PersonId {
    if @households.home_of(person) != before.households.home_of(person)
        and (before.is_resident(person, area) or @is_resident(person, area)) {
      @journal.has_in_area(area, @journal.version())
    }
  }

  // It's told of every change to the forms of those who stay in it, and of its households.
  tells_people = every area: HouseholdId, person: PersonId, id: QuestionId {
    if @forms.question(person.form(), id) != before.forms.question(person.form(), id)
        and @is_resident(person, area) {
      @journal.has_in_area(area, @journal.version())
    }
  }

  tells_households = every area: HouseholdId, household: HouseholdId, id: QuestionId {
    if @forms.question(household.form(), id) != before.forms.question(household.form(), id)
        and is_in_area(household, area) {
      @journal.has_in_area(area, @journal.version())
    }
  }

  keeps_earlier and tells_moves and tells_people and tells_households
}

// Whether a change that arrives now belongs to an area.
spec fn State.belongs(self, change: Change, outcome: Outcome, area: HouseholdId) -> Bool {
  merges = @households.merges
  match change {
    :roster(roster) => is_in_area(roster.household, area)
    :split(split) => is_in_area(split.from, area) or is_in_area(split.into, area)
    :answer(Edit { form, .. }) | :resolve(Resolution { form, .. }) => match ids.subject(form) {
      :household(id) => is_in_area(id, area)
      :person(id) => @is_resident(merges.kept(id), area)
    }
    :merge(merge) => outcome is not :rejected(_)
      and (@is_resident(merges.kept(merge.duplicate), area)
        or @is_resident(merges.kept(merge.into), area))
  }
}

// Whether someone is counted under this id in one of an area's households.
spec fn State.is_resident(self, person: PersonId, area: HouseholdId) -> Bool {
  @households.home_of(person) is some(home) and is_in_area(home, area)
}
