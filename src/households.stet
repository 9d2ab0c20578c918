// Who lives where. A person has one row, which names one household, and a household's occupants are
// only an index of those rows. So there's no second list that could count someone again.
import server/store
import ./changes { Listed, Rejection, Residence, Roster, Split, max_occupants }
import ./ids { HouseholdId, PersonId }

data Household {}
data Person { home: HouseholdId }
data PersonIndexes { home: store.Index<HouseholdId> }

PersonIndexes is store.Indexes<PersonId, Person> {
  fn add_keys(edit self, _id: PersonId, person: Person) { @home.add(person.home) }
}

pub type Households {
  households: store.Table<HouseholdId, Household> = store.Table(),
  people: store.Table<PersonId, Person, store.InMemory, PersonIndexes> = store.Table(),
}

pub Households is store.Tables

pub fn Households.new() -> Households { Households {} }

pub fn Households.has(self, household: HouseholdId) -> Bool { @households.has(household) }

pub fn Households.home_of(self, person: PersonId) -> HouseholdId? { @people.get(person)?.home }

pub fn Households.occupants(self, household: HouseholdId) -> List<PersonId> {
  @people.all_with_key(it => it.home, household).keys()
}

pub data Count { households: Size, people: Size }

// Counts the households whose ids begin with `prefix`, or else all of them, and their occupants.
pub fn Households.count(self, prefix: HouseholdId?) -> Count {
  start = prefix else return Count { households: @households.size(), people: @people.size() }
  Count {
    households: @households.all().with_prefix(start).count(),
    people: @people.all_by(it => it.home).with_prefix(start).count(),
  }
}

fn Households.check_room(self, household: HouseholdId, arrivals: Size) fails Rejection {
  if arrivals > max_occupants - @people.count_by(it => it.home, household) {
    fail Rejection { reason: :household_full }
  }
}

// A roster may be old, so it only adds people who are new to the census. It moves nobody, and it
// doesn't remove those whom it leaves out.
pub fn Households.list(edit self, roster: Roster) -> Listed fails Rejection {
  var added = List<PersonId>(), elsewhere = List<Residence>()
  for person in roster.people {
    match @home_of(person) {
      none => added.push(person)
      some(home) => if home != roster.household {
        elsewhere.push(Residence { person, household: home })
      }
    }
  }

  @check_room(roster.household, added.size)
  @settle(added, roster.household)
  Listed { added, elsewhere }
}

pub fn Households.split(edit self, split: Split) fails Rejection {
  if split.people.any(person => @home_of(person) != split.from) {
    fail Rejection { reason: :not_an_occupant }
  }

  @check_room(split.into, split.people.size)
  @settle(split.people.keys(), split.into)
}

fn Households.settle(edit self, people: [PersonId], home: HouseholdId) {
  @households.put(home, Household {})
  for person in people { @people.put(person, Person { home }) }
}

// Returns whether everyone who was counted before is still counted, in a household that exists.
pub fn Households.keeps_everyone(self, before: Households) -> Bool {
  @households.all_old_rows(before.households, _ => false)
    and @people.all_changes(before.people, (_, _, now) => now is some(person) and @has(person.home))
}
