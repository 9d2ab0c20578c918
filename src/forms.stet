// The answers on every form. Each question is a row of its own, so edits to separate ones merge.
import server/store
import ./changes { Answered, Edit, Reason, Rejection, Resolution, Resolved, max_merged_answers }
import ./ids { FormId, QuestionId, Version }
import ./question { Answer, Question, disagree }

pub type Key = (FormId, QuestionId)

// Only the questions that are in conflict are indexed.
data QuestionIndexes { is_conflict: store.Index<Bool> }

QuestionIndexes is store.Indexes<Key, Question> {
  fn add_keys(edit self, _key: Key, question: Question) {
    if question.is_conflict() { @is_conflict.add(true) }
  }
}

pub type Forms {
  questions: store.Table<Key, Question, store.InMemory, QuestionIndexes> = store.Table(),
}

pub Forms is store.Tables

pub fn Forms.new() -> Forms { Forms {} }

pub fn Forms.question(self, form: FormId, id: QuestionId) -> Question {
  @questions.get((form, id)) else Question()
}

pub spec fn Forms.is_valid(self, latest: Int) -> Bool {
  every form: FormId, id: QuestionId { @question(form, id).is_valid(latest) }
}

pub fn Forms.questions_of(self, form: FormId) -> store.Iter<Key, Question> {
  @questions.all().under(form)
}

pub fn Forms.conflicts(self) -> store.Iter<Key, Question, store.InMemory, store.ByIndex<Key>> {
  claim every form: FormId, id: QuestionId {
    result.plan.rows.has((form, id)) == disagree(@question(form, id).answers)
  }

  @questions.all_with_key(it => it.is_conflict, true)
}

// Whether every answer that a device hadn't pulled, and didn't give itself, is still there.
pub spec fn Forms.keeps_unseen(self, before: Forms, device: Str, base: Int) -> Bool {
  every form: FormId, id: QuestionId {
    every answer in before.question(form, id).answers {
      if answer.device != device and answer.version > base {
        @question(form, id).answers.has(answer)
      }
    }
  }
}

// Whether every question is as it was, apart from those of `changed_form` that are in `changed`.
pub spec fn Forms.differs_only_at(
  self,
  before: Forms,
  changed_form: FormId,
  changed: [QuestionId],
) -> Bool {
  every form: FormId, id: QuestionId {
    if form != changed_form or not changed.has(id) {
      @question(form, id) == before.question(form, id)
    }
  }
}

// Whether this is `before` with each of an edit's answers merged in and nothing else changed, and
// `outcome` says just which answers that replaced, and which questions it left in conflict.
pub spec fn Forms.has_answered(
  self,
  before: Forms,
  change: Edit,
  device: Text,
  version: Version,
  outcome: Answered,
) -> Bool {
  @differs_only_at(before, change.form, change.answers.keys()) and every id: QuestionId {
    question = @question(change.form, id)
    if change.answers.get(id) is some(value) {
      question.has_merged(
        before.question(change.form, id),
        Answer { value, device, version },
        change.base,
        outcome.replaced.get(id) else [],
      ) and outcome.conflicts.has(id) == disagree(question.answers)
    } else {
      not outcome.replaced.has(id) and not outcome.conflicts.has(id)
    }
  }
}

// `version` is the one that this change is being given.
pub fn Forms.answer(edit self, change: Edit, device: Str, version: Version) -> Answered {
  claim @has_answered(old self, change, device, version, result)
  claim if (old self).is_valid(version - 1) { @is_valid(version) }

  // So each question that's answered has its new answer, and none loses one that wasn't seen.
  claim every id, value in change.answers {
    @question(change.form, id).answers.has(Answer { value, device, version })
  }

  claim @keeps_unseen(old self, device, change.base)

  var replaced = Map<QuestionId, List<Version>>(), conflicts = List<QuestionId>()
  for id, value in change.answers {
    invariant every other: QuestionId {
      now = @question(change.form, other)
      was = (old self).question(change.form, other)
      if change.answers.get(other) is some(given) and not _rest.has(other) {
        new = Answer { value: given, device, version }
        now.has_merged(was, new, change.base, replaced.get(other) else [])
          and conflicts.has(other) == disagree(now.answers)
      } else {
        identical(now, was) and not replaced.has(other) and not conflicts.has(other)
      }
    }

    var question = @question(change.form, id)
    versions = question.answer(Answer { value, device, version }, change.base)
    if not versions.is_empty() { replaced[id] = versions }
    if question.is_conflict() { conflicts.push(id) }
    @questions.put((change.form, id), question)
  }

  Answered { replaced, conflicts }
}

// Why a supervisor can't resolve a question, or none if they can.
pub spec fn Forms.bar_to_resolve(self, change: Resolution, device: Str) -> Reason? {
  sides = @question(change.form, change.question).answers
  if not disagree(sides) { return :no_conflict }
  if any side in sides { side.version > change.base and side.device != device } {
    return :unseen_answer
  }

  none
}

// Whether this is `before` with a resolution as its question's only answer and nothing else
// changed, and `outcome` has the versions of all the answers that the question had.
pub spec fn Forms.has_resolved(
  self,
  before: Forms,
  change: Resolution,
  device: Text,
  version: Version,
  outcome: Resolved,
) -> Bool {
  sides = before.question(change.form, change.question).answers
  @differs_only_at(before, change.form, [change.question])
    and @question(change.form, change.question).answers
      == [Answer { value: change.value, device, version }]
    and outcome.replaced == sides.map(side => side.version)
}

pub fn Forms.resolve(edit self, change: Resolution, device: Str, version: Version) -> Resolved
    fails Rejection {
  claim match (old self).bar_to_resolve(change, device) {
    none => succeeds and @has_resolved(old self, change, device, version, result)
    some(bar) => fails Rejection(rejection) and rejection.reason == bar
  }

  claim if fails { identical(self, old self) }
  claim if (old self).is_valid(version - 1) { @is_valid(version) }
  claim @keeps_unseen(old self, device, change.base)

  var question = @question(change.form, change.question)
  replaced = question.resolve(
    Answer { value: change.value, device, version },
    change.base,
  ) catch e {
    match e {
      :no_conflict => fail Rejection { reason: :no_conflict }
      :unseen_answer => fail Rejection { reason: :unseen_answer }
    }
  }

  @questions.put((change.form, change.question), question)
  Resolved { replaced }
}

// The answers that a merge moved, and those of their questions that are now in conflict.
pub data Transfer { answers: Map<QuestionId, List<Answer>>, conflicts: List<QuestionId> }

// Moves all of one form's answers to another.
pub fn Forms.merge(edit self, from: FormId, into: FormId) -> Transfer fails Rejection {
  if @is_too_large(from) { fail Rejection { reason: :form_too_large } }

  var answers = Map<QuestionId, List<Answer>>(), conflicts = List<QuestionId>()
  for (_, id) in @questions_of(from).keys() {
    moved = @question(from, id).answers
    var question = @question(into, id)
    question.absorb(moved)
    if question.is_conflict() { conflicts.push(id) }
    answers[id] = moved
    @questions.put((into, id), question)
    @questions.remove((from, id))
  }

  Transfer { answers, conflicts }
}

// A form can be of any size, so this copies no answer and stops at the limit.
fn Forms.is_too_large(self, form: FormId) -> Bool {
  var count = 0
  for row in @questions_of(form) {
    count += row.read(question => question.answers.size)
    if count > max_merged_answers { return true }
  }

  false
}
