// The messages, and the frames that carry them. PROTOCOL.md describes both.
import json { Json }
import ./changes { Change, Edit, Merge, Outcome, Resolution, Roster, Split }
import ./devices { Role }
import ./ids { FormId, HouseholdId, PersonId, QuestionId, Seq, Version }
import ./question { Answer }

pub const header_size = 4
pub const max_hello_size = 1_024  // A stranger can't make the server read more than this.
pub const max_request_size = 1 << 20

// ## From a device

pub type Request =
  | hello(Hello)
  | push(SentPush)
  | pull(Pull)
  | form(ReadForm)
  | conflicts(ListConflicts)
  | totals(ReadTotals)

pub Request is Json { tag = :member("type") }

pub data Hello { token: Text, mark: Text? }

// A retry has `read_at`, the version at which the device read its form. That isn't saved.
pub data Push { seq: Seq, change: Change, read_at: Version? = none }

pub data Pull { since: Version, form: FormId? = none, prefix: HouseholdId? = none }
  where form is none or prefix is none, "a pull can't have both a form and a prefix"

pub data ReadForm { form: FormId, cursor: Text = "" }
pub data ListConflicts { cursor: Text = "" }
pub data ReadTotals { prefix: HouseholdId? }

// A push as it's sent. Its `people` are a list, since a Set can't be read if it repeats an id.
pub data SentPush { seq: Seq, change: SentChange, read_at: Version? }
data SentRoster { household: HouseholdId, people: List<PersonId> }
data SentSplit { from: HouseholdId, into: HouseholdId, people: List<PersonId> }

type SentChange =
  | roster(SentRoster)
  | split(SentSplit)
  | answer(Edit)
  | resolve(Resolution)
  | merge(Merge)

SentChange is Json { tag = :member("type") }

// An id that's repeated counts only in its first place.
pub fn SentPush.without_repeats(self) -> Push {
  change: Change = match @change {
    :roster(SentRoster { household, people }) =>
      :roster(Roster { household, people: Set.of(people) })
    :split(SentSplit { from, into, people }) => :split(Split { from, into, people: Set.of(people) })
    :answer(answers) => :answer(answers)
    :resolve(resolution) => :resolve(resolution)
    :merge(merge) => :merge(merge)
  }

  Push { seq: @seq, change, read_at: @read_at }
}

// ## From the server

pub type Reply =
  | welcome(Welcome)
  | ack(Ack)
  | deltas(Deltas)
  | form(Form)
  | conflicts(Conflicts)
  | totals(Totals)
  | error(Refusal)

pub Reply is Json { tag = :member("type") }

pub data Welcome { device: Text, role: Role, acked: Int }
pub data Ack { seq: Seq, version: Version, outcome: Outcome }

// Nothing is left out up to `through`, which is the next pull's `since` and the next edit's `base`.
// Here and in Form and Conflicts, `mark` stands for the whole history up to that base.
pub data Deltas { deltas: List<Delta>, through: Version, mark: Text, more: Bool }

pub data Delta {
  version: Version,
  device: Text,
  seq: Seq,
  received_at: Moment,
  change: Change,
  outcome: Outcome,
}

// A household's form has `occupants`, and a person's has `household`. A retired id's is the kept
// person's, with `merged_into`. Here and in Conflicts, `next` is the cursor of the following page,
// if there is one.
pub data Form {
  version: Version,
  mark: Text,
  occupants: List<PersonId>? = none,
  household: HouseholdId? = none,
  merged_into: PersonId? = none,
  questions: List<FormQuestion>,
  next: Text?,
}

pub data FormQuestion { question: QuestionId, is_conflict: Bool, answers: List<Answer> }

pub data Conflicts { version: Version, mark: Text, conflicts: List<Conflict>, next: Text? }
pub data Conflict { form: FormId, question: QuestionId, answers: List<Answer> }

pub data Totals { version: Version, households: Size, vacant: Size, people: Size }

// Why a request wasn't carried out. Nothing was saved, except perhaps after `try_later`.
pub data Refusal { code: Code, detail: Text }

// A push that's refused always ends the connection, so that those sent after it can't overtake it.
pub table Code    | ends_connection: Bool {
  bad_request     | true
  too_large       | true
  bad_token       | true
  history_changed | true
  seq_gap         | true
  seq_reused      | true
  merged_since    | true
  future_version  | false
  unknown_form    | false
  forbidden       | false
  over_quota      | true
  try_later       | true
}

pub fn parse(body: [u8]) -> Request fails Refusal {
  json.decode_strict<Request>(body) catch e { fail Refusal { code: :bad_request, detail: "{e}" } }
}

pub fn frame(body: [u8]) -> List<u8> { concat([u32(body.size).be_bytes(), body]) }

pub fn Reply.frame(self) -> List<u8> { frame(json.encode(self)) }
