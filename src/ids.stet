// Tablets make up ids while they're offline, so the server only checks their form.

const max_id_size = 64

pub type Id = Text where is_id(it), "must be 1 to 64 of a-z, 0-9, '-', '_', '.' and '/'"

// There's no upper case, so that one id can't be spelled in two ways and counted twice.
fn is_id(text: Str) -> Bool {
  1 <= text.size <= max_id_size
    and text.bytes.all(c => c is 'a'..='z' | '0'..='9' | '-' | '_' | '.' | '/')
}

pub type HouseholdId = distinct Id
pub type PersonId = distinct Id
pub type QuestionId = distinct Id

// Each household has a form, such as "household:h1", and so has each person, as in "person:al". A
// person's form isn't named by their household, so it follows them through a split.
pub type FormId = Text where parse_subject(it) is not none, "must be household:ID or person:ID"

pub type Subject = household(HouseholdId) | person(PersonId)

// The journal's index calls these, where a panic would end the server.
pub fn HouseholdId.form(self) -> FormId {
  claim never panics

  "household:{self}"
}

pub fn PersonId.form(self) -> FormId {
  claim never panics

  "person:{self}"
}

pub fn subject(form: FormId) -> Subject {
  // So each household and each person has a form, and no two share one.
  claim every id: HouseholdId { (result == :household(id)) == (form == id.form()) }
  claim every id: PersonId { (result == :person(id)) == (form == id.form()) }

  parse_subject(form) else panic("a FormId has a subject")
}

fn parse_subject(form: Str) -> Subject? {
  (kind, rest) = form.cut(':')
  id = try Id.of(try rest)
  match kind {
    "household" => :household(HouseholdId(id))
    "person" => :person(PersonId(id))
    else => none
  }
}

// A version is a position in the journal. It counts the changes that the server had received.
pub type Version = Int where it >= 0, "can't be negative"

// A device numbers its own changes 1, 2, 3 and so on.
pub type Seq = Int where it >= 1, "must be at least 1"
