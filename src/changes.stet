// What a device can ask for, and what may come of it. Both are saved, and both are sent as JSON.
import json { Json }
import ./ids { HouseholdId, PersonId }

pub const max_occupants = 10_000  // That's room for a prison or a barracks.

pub type Change = roster(Roster)
pub Change is Json { tag = :member("type") }

// The people whom a device believes to live in a household, which is created if it's new.
pub data Roster { household: HouseholdId, people: Set<PersonId> }

pub type Outcome = listed(Listed) | rejected(Rejection)
pub Outcome is Json { tag = :member("type") }

// `elsewhere` has those on the roster who stay in another household.
pub data Listed { added: List<PersonId>, elsewhere: List<Residence> }
pub data Residence { person: PersonId, household: HouseholdId }

// A change that's rejected leaves the census as it was.
pub data Rejection { reason: Reason }

pub type Reason =
  | household_full  // The household would have more than `max_occupants` people.
