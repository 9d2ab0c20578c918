// What a device can ask for, and what may come of it. Both are saved, and both are sent as JSON.
import json { Json }
import ./ids { FormId, HouseholdId, PersonId, QuestionId, Version }
import ./question { Answer, Value }

pub const max_occupants = 10_000      // That's room for a prison or a barracks.
const max_answers = 200               // in one change
pub const max_merged_answers = 1_000  // A merge's outcome has each of them.

pub type Change = roster(Roster) | split(Split) | answer(Edit) | resolve(Resolution) | merge(Merge)
pub Change is Json { tag = :member("type") }

// The form that an answer or a resolution names.
pub fn Change.form(self) -> FormId? {
  match self {
    :answer(answers) => answers.form
    :resolve(resolution) => resolution.form
    :roster(_) | :split(_) | :merge(_) => none
  }
}

// The people whom a device believes to live in a household, which is created if it's new.
pub data Roster { household: HouseholdId, people: Set<PersonId> }

// Moves some of a household's occupants. `into` is usually new, but it may exist already, so that
// a mistaken split can be undone.
pub data Split { from: HouseholdId, into: HouseholdId, people: Set<PersonId> }

// New answers to some of a form's questions. `base` is the version that the device had pulled that
// form through when they were given.
pub data Edit { form: FormId, base: Version, answers: Map<QuestionId, Value> }
  where 1 <= answers.size <= max_answers, "a change needs 1 to 200 answers"

// A supervisor's answer to a question that's in conflict.
pub data Resolution { form: FormId, base: Version, question: QuestionId, value: Value }

// A supervisor's word that two ids are one person. Either may be retired already.
pub data Merge { duplicate: PersonId, into: PersonId }

pub type Outcome =
  | listed(Listed)
  | moved(Moved)
  | answered(Answered)
  | resolved(Resolved)
  | merged(Merged)
  | rejected(Rejection)

pub Outcome is Json { tag = :member("type") }

pub spec fn Outcome.is_rejected_as(self, reason: Reason) -> Bool {
  self is :rejected(rejection) and rejection.reason == reason
}

// The retired ids that a change named, each with its kept id. The JSON leaves it out if it's empty,
// which also keeps the digests of older entries as they were.
pub type Aliases = Map<PersonId, PersonId>

// `elsewhere` has those on the roster who stay in another household.
pub data Listed { added: List<PersonId>, elsewhere: List<Residence>, aliases: Aliases = Map() }
pub Listed is Json { omits_defaults = true }

pub data Residence { person: PersonId, household: HouseholdId }

pub data Moved { aliases: Aliases = Map() }
pub Moved is Json { omits_defaults = true }

// `replaced` has the versions of the answers that are gone, for each question that lost any.
// `conflicts` has the edit's questions that it left in conflict.
pub data Answered {
  replaced: Map<QuestionId, List<Version>>,
  conflicts: List<QuestionId>,
  aliases: Aliases = Map(),
}

pub Answered is Json { omits_defaults = true }

pub data Resolved { replaced: List<Version>, aliases: Aliases = Map() }
pub Resolved is Json { omits_defaults = true }

// `retired` and `kept` are the two people's ids as the merge arrived, and `left` is the household
// that `retired` lived in. `answers` has those that moved, and `conflicts` has those of their
// questions that are now in conflict, sorted.
pub data Merged {
  retired: PersonId,
  kept: PersonId,
  left: HouseholdId,
  answers: Map<QuestionId, List<Answer>>,
  conflicts: List<QuestionId>,
}

// A change that's rejected leaves the census as it was.
pub data Rejection { reason: Reason }

pub type Reason =
  | household_full    // The household or the roster would have over `max_occupants` people.
  | not_an_occupant   // Someone in a split doesn't live in the household that's being split.
  | unknown_form      // No roster or split has named that household or person.
  | future_base       // The base is a version that the server hasn't reached.
  | not_a_supervisor  // An enumerator tried to resolve a conflict or to merge.
  | no_conflict       // The question isn't in conflict, perhaps because it was just resolved.
  | unseen_answer     // The conflict has an answer from after the resolution's base.
  | same_person       // Both ids of a merge stand for one person.
  | form_too_large    // The duplicate's form has over `max_merged_answers` answers.
  | nothing_to_move   // A split names nobody, or its `from` is its `into`.
