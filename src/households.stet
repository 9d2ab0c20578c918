// Who lives where. A person has one row, which names one household, and a household's occupants are
// only an index of those rows. So there's no second list that could count someone again. A
// retired id has no row.
import server/store
import ./changes { Listed, Moved, Reason, Rejection, Residence, Roster, Split, max_occupants }
import ./ids { HouseholdId, PersonId, Version }
import ./merges { Merges }

part upgrade/older_households

data Household {}
data Vacancy {}
data Person { home: HouseholdId }
data PersonIndexes { home: store.Index<HouseholdId> }

PersonIndexes is store.Indexes<PersonId, Person> {
  fn add_keys(edit self, _id: PersonId, person: Person) { @home.add(person.home) }
}

// `vacancies` has the households that nobody lives in, so that totals needn't visit each household.
pub type Households {
  households: store.Table<HouseholdId, Household> = store.Table(),
  people: store.Table<PersonId, Person, store.InMemory, PersonIndexes> = store.Table(),
  vacancies: store.Table<HouseholdId, Vacancy> = store.Table(),
  pub readonly merges: Merges = Merges(),
}

pub Households is store.Tables

pub fn Households.new() -> Households { Households {} }

pub fn Households.has(self, household: HouseholdId) -> Bool { @households.has(household) }

pub fn Households.home_of(self, person: PersonId) -> HouseholdId? { @people.get(person)?.home }

// Where the person whom an id stands for lives, even if it's retired.
pub fn Households.locate(self, id: PersonId) -> HouseholdId? { @home_of(@merges.kept(id)) }

// Whether everyone's household exists, and merged ids are counted once.
pub spec fn Households.is_valid(self) -> Bool {
  @merges.is_valid() and @counts_merged_once() and every person: PersonId {
    if @home_of(person) is some(home) { @has(home) }
  }
}

// Whether each retired id lives nowhere itself, and stands for someone who does.
pub spec fn Households.counts_merged_once(self) -> Bool {
  every id: PersonId {
    if @merges.is_retired(id) { @home_of(id) is none and @locate(id) is not none }
  }
}

pub fn Households.occupants(self, household: HouseholdId) -> List<PersonId> {
  // So nobody is an occupant of two households.
  claim every person: PersonId { result.has(person) == (@home_of(person) == household) }
  claim result.all_distinct(person => person)

  @people.all_with_key(it => it.home, household).keys()
}

// The store's claim on `count` stops here, so ours have to as well. No census that fits in memory
// comes near it.
const max_store_count = 1 << 50

pub data Count { households: Size, vacant: Size, people: Size }

// An area is the households whose ids begin with `prefix`, or all of them if that's none.
pub spec fn is_in_area(household: HouseholdId, prefix: HouseholdId?) -> Bool {
  if prefix is some(start) { household.value.starts_with(start.value) } else { true }
}

// Each of an area's households, once.
pub spec fn Households.households_in(self, prefix: HouseholdId?) -> [HouseholdId] {
  claim result.all_distinct(id => id)
  claim every id: HouseholdId { result.has(id) == (@has(id) and is_in_area(id, prefix)) }

  rows = @households.contents()
  start = prefix else return rows.keys()
  rows.filter((id, _) => is_in_area(id, start)).keys()
}

// Each of an area's people, once.
pub spec fn Households.people_in(self, prefix: HouseholdId?) -> [PersonId] {
  claim result.all_distinct(id => id)
  claim every id: PersonId {
    result.has(id) == (@home_of(id) is some(home) and is_in_area(home, prefix))
  }

  rows = @people.contents()
  start = prefix else return rows.keys()
  rows.filter((_, person) => is_in_area(person.home, start)).keys()
}

// Whether a household exists and nobody lives in it.
pub spec fn Households.is_unoccupied(self, household: HouseholdId) -> Bool {
  @has(household) and every person: PersonId { @home_of(person) != household }
}

// Each of an area's households that nobody lives in, once.
pub spec fn Households.unoccupied_in(self, prefix: HouseholdId?) -> [HouseholdId] {
  claim result.all_distinct(id => id)
  claim every id: HouseholdId {
    result.has(id) == (@is_unoccupied(id) and is_in_area(id, prefix))
  }

  @households_in(prefix).filter(id => @is_unoccupied(id))
}

// Whether `vacancies` has just the households that nobody lives in.
pub spec fn Households.tracks_vacancies(self) -> Bool {
  every id: HouseholdId { @vacancies.has(id) == @is_unoccupied(id) }
}

// Whether this is the number of an area's households that nobody lives in.
pub spec fn Households.is_vacant_count(self, prefix: HouseholdId?, vacant: Int) -> Bool {
  min(vacant, max_store_count) == min(@unoccupied_in(prefix).size, max_store_count)
}

// The population of an area is the sum of its households', so nobody is in two or in none.
pub proof fn households_add_up(all: Households, prefix: HouseholdId?) {
  require all.is_valid()

  claim all.people_in(prefix).size == all.households_in(prefix)
    .sum(id => all.people_in(prefix).count(person => all.home_of(person) == id))

  sum_by_rows_or_columns(
    all.people_in(prefix),
    all.households_in(prefix),
    (person, id) => if all.home_of(person) == id { 1 } else { 0 },
    _ => 1,
    id => all.people_in(prefix).count(person => all.home_of(person) == id),
  )
}

// Whether these are the numbers of an area's households and people. The store tells a proof nothing
// about its count of an index, so for a prefix this only says that it counted `residents`.
pub spec fn Households.is_counted_by(
  self,
  prefix: HouseholdId?,
  households: Int,
  people: Int,
) -> Bool {
  match prefix {
    none => households == @households_in(none).size and people == @people_in(none).size
    some(start) => households == min(@households_in(start).size, max_store_count)
      and people == @residents(start).count()
  }
}

// Counts an area's households, those of them that are vacant, and their occupants.
pub fn Households.count(self, prefix: HouseholdId?) -> Count {
  claim @is_counted_by(prefix, result.households, result.people)
  claim if @tracks_vacancies() { @is_vacant_count(prefix, result.vacant) }

  proof vacancies_match(self, prefix)
  start = prefix else return Count {
    households: @households.size(),
    vacant: @vacancies.size(),
    people: @people.size(),
  }

  Count {
    households: @count_households(start),
    vacant: @count_vacancies(start),
    people: @residents(start).count(),
  }
}

spec fn Households.vacancies_in(self, prefix: HouseholdId?) -> [HouseholdId] {
  claim result.all_distinct(id => id)
  claim every id: HouseholdId {
    result.has(id) == (@vacancies.has(id) and is_in_area(id, prefix))
  }

  rows = @vacancies.contents()
  start = prefix else return rows.keys()
  rows.filter((id, _) => is_in_area(id, start)).keys()
}

fn Households.count_vacancies(self, start: HouseholdId) -> Size {
  claim result == min(@vacancies_in(start).size, max_store_count)

  @vacancies.all().with_prefix(start).count()
}

proof fn vacancies_match(all: Households, prefix: HouseholdId?) {
  claim if all.tracks_vacancies() {
    all.vacancies_in(prefix).size == all.unoccupied_in(prefix).size
  }

  if all.tracks_vacancies() {
    pigeonhole(all.vacancies_in(prefix), id => id, all.unoccupied_in(prefix))
    pigeonhole(all.unoccupied_in(prefix), id => id, all.vacancies_in(prefix))
  }
}

fn Households.count_households(self, start: HouseholdId) -> Size {
  claim result == min(@households_in(start).size, max_store_count)

  @households.all().with_prefix(start).count()
}

fn Households.residents(
  self,
  start: HouseholdId,
) -> store.Iter<PersonId, Person, store.InMemory, store.ByIndex<HouseholdId>> {
  claim every id: PersonId { result.keys().has(id) == @people_in(start).has(id) }

  @people.all_by(it => it.home).with_prefix(start)
}

fn Households.check_room(self, household: HouseholdId, arrivals: Size) fails Rejection {
  if arrivals > max_occupants - @people.count_by(it => it.home, household) {
    fail Rejection { reason: :household_full }
  }
}

// Whether a household has room for that many more people.
pub spec fn Households.has_room(self, household: HouseholdId, arrivals: Int) -> Bool {
  @people.rows_with(it => it.home, household).size() + arrivals <= max_occupants
}

// Those on a roster who are new to the census, in the roster's order.
pub spec fn Households.newcomers(self, roster: Roster) -> [PersonId] {
  roster.people.keys().filter(person => @home_of(person) is none and not @merges.is_retired(person))
}

// Whether one household could hold everyone on a roster, and this one has room for the newcomers.
pub spec fn Households.can_list(self, roster: Roster) -> Bool {
  roster.people.size <= max_occupants and @has_room(roster.household, @newcomers(roster).size)
}

// Whether this is `before` with `home` added if it's new, and with just `arrivals` put in it.
pub spec fn Households.has_settled(
  self,
  before: Households,
  arrivals: [PersonId],
  home: HouseholdId,
) -> Bool {
  identical(@merges, before.merges)
    and (every household: HouseholdId {
      @has(household) == (household == home or before.has(household))
    })
    and every person: PersonId {
      @home_of(person) == if arrivals.has(person) { some(home) } else { before.home_of(person) }
    }
}

// Whether `elsewhere` has just those on the roster who live in another household, and where.
pub spec fn Households.are_elsewhere(self, roster: Roster, elsewhere: [Residence]) -> Bool {
  every residence: Residence {
    elsewhere.has(residence)
      == (roster.people.has(residence.person)
        and @locate(residence.person) == residence.household
        and residence.household != roster.household)
  }
}

// A roster may be old, so it only adds people who are new to the census. It moves nobody, and it
// doesn't remove those whom it leaves out.
pub fn Households.list(edit self, roster: Roster) -> Listed fails Rejection {
  spec before = old self

  claim if before.can_list(roster) { succeeds } else { fails Rejection { reason: :household_full } }

  claim if fails { identical(self, before) }
  claim if before.is_valid() { @is_valid() }
  claim if before.tracks_vacancies() { @tracks_vacancies() }
  claim if succeeds {
    result.added.size <= max_occupants and result.elsewhere.size <= max_occupants
  }

  claim if succeeds {
    result.added == before.newcomers(roster)
      and @has_settled(before, result.added, roster.household)
      and @are_elsewhere(roster, result.elsewhere)
      and @merges.are_aliases(roster.people.keys(), result.aliases)
  }

  // Those who live elsewhere need no room, but the outcome has an address for each of them.
  if roster.people.size > max_occupants { fail Rejection { reason: :household_full } }

  people = roster.people.keys()
  added = people.filter(person => @home_of(person) is none and not @merges.is_retired(person))
  elsewhere = people.filter_map(person => {
    home = try @locate(person)
    if home == roster.household { none } else { Residence { person, household: home } }
  })

  @check_room(roster.household, added.size)
  @settle(added, roster.household)
  @update_vacancy(roster.household)
  Listed { added, elsewhere, aliases: @merges.aliases(people) }
}

// The people whom a split names, once each and by their kept ids.
pub fn Households.movers(self, split: Split) -> List<PersonId> {
  claim result.all_distinct(person => person)
  claim every id in split.people { result.has(@merges.kept(id)) }
  claim every person in result {
    any id in split.people { @merges.kept(id) == person }
  }

  var movers = Set<PersonId>()
  for id in split.people { movers.add(@merges.kept(id)) }
  movers.keys()
}

// Why a split can't happen, or none if it can.
pub spec fn Households.bar_to_split(self, split: Split) -> Reason? {
  if split.people.is_empty() or split.from == split.into { return :nothing_to_move }
  if any person in split.people { @locate(person) != split.from } { return :not_an_occupant }
  if not @has_room(split.into, @movers(split).size) { return :household_full }
  none
}

pub fn Households.split(edit self, split: Split) -> Moved fails Rejection {
  // Everyone who was chosen moves and nobody else does, or else nothing happens.
  claim if fails { identical(self, old self) }
  claim if succeeds { @has_settled(old self, (old self).movers(split), split.into) }
  claim if succeeds { @merges.are_aliases(split.people.keys(), result.aliases) }

  // It happens exactly when they all live there and there's room, and the population is unchanged.
  claim match (old self).bar_to_split(split) {
    none => succeeds
    some(bar) => fails Rejection(rejection) and rejection.reason == bar
  }

  claim @people.size() == old @people.size()
  claim if (old self).is_valid() { @is_valid() }
  claim if (old self).tracks_vacancies() { @tracks_vacancies() }

  if split.people.is_empty() or split.from == split.into {
    fail Rejection { reason: :nothing_to_move }
  }

  if split.people.any(person => @locate(person) != split.from) {
    fail Rejection { reason: :not_an_occupant }
  }

  movers = @movers(split)
  prove every person in movers { @home_of(person) == split.from }
  @check_room(split.into, movers.size)
  @settle(movers, split.into)
  @update_vacancy(split.from)
  @update_vacancy(split.into)
  Moved { aliases: @merges.aliases(split.people.keys()) }
}

// Whether this is `before` with just `retired` taken out of their household.
pub spec fn Households.has_removed(self, before: Households, retired: PersonId) -> Bool {
  identical(@households, before.households) and every person: PersonId {
    @home_of(person) == if person == retired { none } else { before.home_of(person) }
  }
}

// Takes `retired` out of their household for good. Their id then stands for `kept`.
pub fn Households.merge(edit self, retired: PersonId, kept: PersonId, version: Version) {
  spec before = old self

  claim @has_removed(before, retired) and @merges.kept(retired) == kept
  claim @people.size() == before.people.size() - 1
  claim if before.tracks_vacancies() { @tracks_vacancies() }
  claim if before.is_valid()
      and before.merges.are_apart(retired, kept)
      and before.home_of(kept) is not none {
    @is_valid() and @merges.has_retired(before.merges, retired, kept, version)
  }

  left = @home_of(retired) else panic("only someone who is counted is merged")
  @merges.retire(retired, kept, version)
  @people.remove(retired)
  @update_vacancy(left)
}

fn Households.settle(edit self, people: [PersonId], home: HouseholdId) {
  claim @has_settled(old self, people, home)
  claim if people.all(person => (old self).home_of(person) is not none) {
    @people.size() == old @people.size()
  }

  @households.put(home, Household {})
  for arrival in people { @people.put(arrival, Person { home }) }
}

fn Households.is_vacant(self, household: HouseholdId) -> Bool {
  claim result == @is_unoccupied(household)

  @has(household) and @people.count_by(it => it.home, household) == 0
}

// Whether this differs from `before` only in `vacancies`.
pub spec fn Households.has_rows_of(self, before: Households) -> Bool {
  identical(@households, before.households)
    and identical(@people, before.people)
    and identical(@merges, before.merges)
}

pub fn Households.update_vacancy(edit self, household: HouseholdId) {
  claim @has_rows_of(old self)
  claim every id: HouseholdId {
    @vacancies.has(id)
      == if id == household { @is_unoccupied(id) } else { (old @vacancies).has(id) }
  }

  if @is_vacant(household) {
    @vacancies.put(household, Vacancy {})
  } else {
    @vacancies.remove(household)
  }
}

// Returns whether everyone who was counted before is still counted, in a household that exists, or
// else has been merged into someone who is counted.
pub fn Households.keeps_everyone(self, before: Households) -> Bool {
  @households.all_old_rows(before.households, _ => false)
    and @people.all_changes(before.people, (id, _, now) => match now {
      some(person) => @has(person.home)
      none => @locate(id) is not none
    })
}
