// The answers on every form. Each question is a row of its own, so an edit disturbs no other.
import server/store
import ./changes { Answered, Edit, Reason, Rejection, Resolution, Resolved, max_merged_answers }
import ./ids { FormId, QuestionId, Version }
import ./question { Answer, Question, disagree, replaced_are_gone }

pub type Key = (FormId, QuestionId)

// Only the questions that are in conflict are indexed.
data QuestionIndexes { is_conflict: store.Index<Bool> }

QuestionIndexes is store.Indexes<Key, Question> {
  fn add_keys(edit self, _key: Key, question: Question) {
    if question.is_conflict() { @is_conflict.add(true) }
  }
}

pub type Forms {
  questions: store.Table<Key, Question, store.InMemory, QuestionIndexes> = store.Table(),
}

pub Forms is store.Tables

pub fn Forms.new() -> Forms { Forms {} }

pub fn Forms.question(self, form: FormId, id: QuestionId) -> Question {
  @questions.get((form, id)) else Question()
}

pub spec fn Forms.is_valid(self, latest: Int) -> Bool {
  @keeps_versions_apart()
    and every form: FormId, id: QuestionId { @question(form, id).is_valid(latest) }
}

// A change answers just one form, so a version still names one answer after two forms are merged.
spec fn Forms.keeps_versions_apart(self) -> Bool {
  opaque

  every form: FormId, other: FormId, id: QuestionId {
    form == other or @question(form, id).shares_no_version(@question(other, id))
  }
}

pub fn Forms.questions_of(self, form: FormId) -> store.Iter<Key, Question> {
  claim every key: Key {
    result.rows_left().get(key) == if key.0 == form { @questions.row(key) } else { none }
  }

  @questions.all().under(form)
}

pub fn Forms.conflicts(self) -> store.Iter<Key, Question, store.InMemory, store.ByIndex<Key>> {
  claim every form: FormId, id: QuestionId {
    result.plan.rows.has((form, id)) == disagree(@question(form, id).answers)
  }

  @questions.all_with_key(it => it.is_conflict, true)
}

// Whether every answer that a device hadn't pulled, and didn't give itself, is still there.
pub spec fn Forms.keeps_unseen(self, before: Forms, device: Str, base: Int) -> Bool {
  every form: FormId, id: QuestionId {
    every answer in before.question(form, id).answers {
      if answer.device != device and answer.version > base {
        @question(form, id).answers.has(answer)
      }
    }
  }
}

// Whether every conflict still has each side that another device gave.
pub spec fn Forms.keeps_sides(self, before: Forms, device: Str) -> Bool {
  every form: FormId, id: QuestionId {
    question = before.question(form, id)
    every side in question.answers {
      if question.is_conflict() and side.device != device { @question(form, id).answers.has(side) }
    }
  }
}

// Whether every question is as it was, apart from those of `changed_form` that are in `changed`.
pub spec fn Forms.differs_only_at(
  self,
  before: Forms,
  changed_form: FormId,
  changed: [QuestionId],
) -> Bool {
  every form: FormId, id: QuestionId {
    if form != changed_form or not changed.has(id) {
      @question(form, id) == before.question(form, id)
    }
  }
}

// Whether this is `before` with each of an edit's answers recorded and nothing else changed, and
// `outcome` says just which answers that replaced, and which questions it left in conflict.
pub spec fn Forms.has_answered(
  self,
  before: Forms,
  change: Edit,
  device: Text,
  version: Version,
  outcome: Answered,
) -> Bool {
  @differs_only_at(before, change.form, change.answers.keys()) and every id: QuestionId {
    question = @question(change.form, id)
    if change.answers.get(id) is some(value) {
      question.has_recorded(
        before.question(change.form, id),
        Answer { value, device, version },
        change.base,
        outcome.replaced.get(id) else [],
      ) and outcome.conflicts.has(id) == disagree(question.answers)
    } else {
      not outcome.replaced.has(id) and not outcome.conflicts.has(id)
    }
  }
}

// Whether the answers whose versions are in `replaced` are just those that a form has lost.
pub spec fn Forms.has_lost_just(
  self,
  before: Forms,
  form: FormId,
  replaced: Map<QuestionId, List<Version>>,
) -> Bool {
  every id: QuestionId {
    every earlier in before.question(form, id).answers {
      (replaced.get(id) else []).has(earlier.version) != @question(form, id).answers.has(earlier)
    }
  }
}

// Whether each of an edit's questions is in conflict if it had an unseen answer that differs.
pub spec fn Forms.shows_disputes(self, before: Forms, change: Edit, device: Str) -> Bool {
  every id, value in change.answers {
    every earlier in before.question(change.form, id).answers {
      if earlier.device != device and earlier.version > change.base and earlier.value != value {
        @question(change.form, id).is_conflict()
      }
    }
  }
}

// `version` is the one that this change is being given.
pub fn Forms.answer(edit self, change: Edit, device: Str, version: Version) -> Answered {
  claim @has_answered(old self, change, device, version, result)
  claim if (old self).is_valid(version - 1) { @is_valid(version) }

  // So each question that's answered has its new answer, and none loses one that wasn't seen.
  claim every id, value in change.answers {
    @question(change.form, id).answers.has(Answer { value, device, version })
  }

  claim @keeps_unseen(old self, device, change.base)
  claim @shows_disputes(old self, change, device)
  claim if (old self).is_valid(version - 1) {
    @has_lost_just(old self, change.form, result.replaced)
  }

  claim @keeps_sides(old self, device)

  var replaced = Map<QuestionId, List<Version>>(), conflicts = List<QuestionId>()
  for id, value in change.answers {
    invariant every other: QuestionId {
      now = @question(change.form, other)
      was = (old self).question(change.form, other)
      if change.answers.get(other) is some(given) and not _rest.has(other) {
        new = Answer { value: given, device, version }
        now.has_recorded(was, new, change.base, replaced.get(other) else [])
          and conflicts.has(other) == disagree(now.answers)
      } else {
        identical(now, was) and not replaced.has(other) and not conflicts.has(other)
      }
    }

    invariant every form: FormId, other: QuestionId {
      form == change.form or identical(@question(form, other), (old self).question(form, other))
    }

    invariant @adds_only(old self, change.form, version)
    invariant if (old self).is_valid(version - 1) {
      every other: QuestionId { @question(change.form, other).is_valid(version) }
    }

    var question = @question(change.form, id)
    versions = question.answer(Answer { value, device, version }, change.base)
    if not versions.is_empty() { replaced[id] = versions }
    if question.is_conflict() { conflicts.push(id) }
    @questions.put((change.form, id), question)
  }

  prove if (old self).is_valid(version - 1) {
    every id: QuestionId {
      every earlier in (old self).question(change.form, id).answers {
        (replaced.get(id) else []).has(earlier.version)
          != @question(change.form, id).answers.has(earlier)
      }
    }
  } by {
    prove every id, value in change.answers {
      every earlier in (old self).question(change.form, id).answers {
        (replaced.get(id) else []).has(earlier.version)
          != @question(change.form, id).answers.has(earlier)
      }
    } by {
      replaced_are_gone(
        @question(change.form, id),
        (old self).question(change.form, id),
        Answer { value, device, version },
        change.base,
        replaced.get(id) else [],
      )
    }
  }

  proof versions_stay_apart(self, old self, change.form, version)
  Answered { replaced, conflicts }
}

// Whether each answer that's new since `before` is on that form, and has that version.
spec fn Forms.adds_only(self, before: Forms, changed_form: FormId, version: Int) -> Bool {
  every form: FormId, id: QuestionId {
    every answer in @question(form, id).answers {
      before.question(form, id).answers.has(answer)
        or (form == changed_form and answer.version == version)
    }
  }
}

proof fn versions_stay_apart(after: Forms, before: Forms, form: FormId, version: Int) {
  require after.adds_only(before, form, version)

  claim if before.is_valid(version - 1) { after.keeps_versions_apart() }
}

// Why a supervisor can't resolve a question, or none if they can.
pub spec fn Forms.bar_to_resolve(self, change: Resolution, device: Str) -> Reason? {
  sides = @question(change.form, change.question).answers
  if not disagree(sides) { return :no_conflict }
  if any side in sides { side.version > change.base and side.device != device } {
    return :unseen_answer
  }

  none
}

// Whether this is `before` with a resolution as its question's only answer and nothing else
// changed, and `outcome` has the versions of all the answers that the question had.
pub spec fn Forms.has_resolved(
  self,
  before: Forms,
  change: Resolution,
  device: Text,
  version: Version,
  outcome: Resolved,
) -> Bool {
  sides = before.question(change.form, change.question).answers
  @differs_only_at(before, change.form, [change.question])
    and @question(change.form, change.question).answers
      == [Answer { value: change.value, device, version }]
    and outcome.replaced == sides.map(side => side.version)
}

pub fn Forms.resolve(edit self, change: Resolution, device: Str, version: Version) -> Resolved
    fails Rejection {
  claim match (old self).bar_to_resolve(change, device) {
    none => succeeds and @has_resolved(old self, change, device, version, result)
    some(bar) => fails Rejection(rejection) and rejection.reason == bar
  }

  claim if fails { identical(self, old self) }
  claim if (old self).is_valid(version - 1) { @is_valid(version) }
  claim @keeps_unseen(old self, device, change.base)

  var question = @question(change.form, change.question)
  replaced = question.resolve(
    Answer { value: change.value, device, version },
    change.base,
  ) catch e {
    match e {
      :no_conflict => fail Rejection { reason: :no_conflict }
      :unseen_answer => fail Rejection { reason: :unseen_answer }
    }
  }

  @questions.put((change.form, change.question), question)
  Resolved { replaced }
}

// The answers that a merge moved, and those of their questions that are now in conflict.
pub data Transfer { answers: Map<QuestionId, List<Answer>>, conflicts: List<QuestionId> }

// Whether this is `before` with all of one form's answers moved to another and nothing else
// changed. `answers` has just those, and `conflicts` just those of their questions whose answers
// now differ.
pub spec fn Forms.has_moved(
  self,
  before: Forms,
  from: FormId,
  into: FormId,
  answers: Map<QuestionId, List<Answer>>,
  conflicts: [QuestionId],
) -> Bool {
  (every form: FormId, id: QuestionId {
    form == from or form == into or @question(form, id) == before.question(form, id)
  })
    and every id: QuestionId {
      question = @question(into, id)
      moved = before.question(from, id).answers
      @question(from, id).answers.is_empty()
        and if answers.get(id) is some(listed) {
          listed == moved
            and question.has_absorbed(before.question(into, id), moved)
            and conflicts.has(id) == disagree(question.answers)
        } else {
          moved.is_empty() and question == before.question(into, id) and not conflicts.has(id)
        }
    }
}

// Moves all of one form's answers to another.
pub fn Forms.merge(edit self, from: FormId, into: FormId) -> Transfer fails Rejection {
  require from != into
  spec before = old self

  claim if before.answer_count(from) <= max_merged_answers {
    succeeds and @has_moved(before, from, into, result.answers, result.conflicts)
  } else {
    fails Rejection { reason: :form_too_large } and identical(self, before)
  }

  claim every latest: Int {
    if before.is_valid(latest) { @is_valid(latest) }
  }

  if @is_too_large(from) { fail Rejection { reason: :form_too_large } }

  var answers = Map<QuestionId, List<Answer>>(), conflicts = List<QuestionId>()
  keys = @questions_of(from).keys()
  for done, (_, id) in keys {
    invariant every other: QuestionId {
      now = @question(into, other)
      was = before.question(from, other)
      if keys[..done].has((from, other)) {
        @question(from, other).answers.is_empty()
          and answers.get(other) == was.answers
          and now.has_absorbed(before.question(into, other), was.answers)
          and conflicts.has(other) == disagree(now.answers)
      } else {
        identical(@question(from, other), was)
          and identical(now, before.question(into, other))
          and not answers.has(other)
          and not conflicts.has(other)
      }
    }

    prove not keys[..done].has((from, id))
    moved = @move_question(id, from, into)
    if @question(into, id).is_conflict() { conflicts.push(id) }
    answers[id] = moved
  }

  Transfer { answers, conflicts }
}

// Returns the answers that moved.
fn Forms.move_question(edit self, id: QuestionId, from: FormId, into: FormId) -> List<Answer> {
  require from != into
  spec before = old self

  claim result == before.question(from, id).answers and @question(from, id).answers.is_empty()
  claim @question(into, id).has_absorbed(before.question(into, id), result)
  claim every form: FormId, other: QuestionId {
    if other != id or (form != from and form != into) {
      identical(@question(form, other), before.question(form, other))
    }
  }

  claim every latest: Int {
    if before.is_valid(latest) { @is_valid(latest) }
  }

  moved = @question(from, id)
  var question = @question(into, id)
  question.absorb(moved)
  @questions.put((into, id), question)
  @questions.remove((from, id))
  moved.answers
}

// How many answers a form shows, over all of its questions.
pub spec fn Forms.answer_count(self, form: FormId) -> Int {
  answers_in(@questions_of(form).rows_left())
}

spec fn answers_in(rows: SpecMap<Key, Question>) -> Int {
  claim result >= 0
  claim if rows.size() == 0 { result == 0 }

  rows.entry_list().sum(row => row.value.answers.size)
}

// A form can be of any size, so this copies no answer and stops at the limit.
fn Forms.is_too_large(self, form: FormId) -> Bool {
  claim result == (@answer_count(form) > max_merged_answers)

  var count = 0, rows = @questions_of(form)
  spec start = rows
  loop {
    invariant count <= max_merged_answers and identical(rows.plan, start.plan)
    invariant count + answers_in(rows.rows_left()) == @answer_count(form)

    spec unread = rows.rows_left()
    row = rows.next() else return false
    proof order_is_ignored(rows.rows_left(), unread.without(row.key()))
    count += row.read(question => question.answers.size)
    if count > max_merged_answers { return true }
  }
}

proof fn order_is_ignored(first: SpecMap<Key, Question>, second: SpecMap<Key, Question>) {
  require first == second
  decreases first.size()

  claim answers_in(first) == answers_in(second)

  if first.keys().first() is some(key) { order_is_ignored(first.without(key), second.without(key)) }
}
