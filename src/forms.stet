// The answers on every form. Each question is a row of its own, so edits to separate ones merge.
import server/store
import ./changes { Answered, Edit, Rejection, Resolution, Resolved }
import ./ids { FormId, QuestionId, Version }
import ./question { Answer, Question }

pub type Key = (FormId, QuestionId)

// Only the questions that are in conflict are indexed.
data QuestionIndexes { is_conflict: store.Index<Bool> }

QuestionIndexes is store.Indexes<Key, Question> {
  fn add_keys(edit self, _key: Key, question: Question) {
    if question.is_conflict() { @is_conflict.add(true) }
  }
}

pub type Forms {
  questions: store.Table<Key, Question, store.InMemory, QuestionIndexes> = store.Table(),
}

pub Forms is store.Tables

pub fn Forms.new() -> Forms { Forms {} }

pub fn Forms.question(self, form: FormId, id: QuestionId) -> Question {
  @questions.get((form, id)) else Question()
}

pub fn Forms.questions_of(self, form: FormId) -> store.Iter<Key, Question> {
  @questions.all().under(form)
}

pub fn Forms.conflicts(self) -> store.Iter<Key, Question, store.InMemory, store.ByIndex<Key>> {
  @questions.all_with_key(it => it.is_conflict, true)
}

// Whether every answer that a device hadn't pulled, and didn't give itself, is still there.
pub spec fn Forms.keeps_unseen(self, before: Forms, device: Str, base: Int) -> Bool {
  every form: FormId, id: QuestionId {
    every answer in before.question(form, id).answers {
      if answer.device != device and answer.version > base {
        @question(form, id).answers.has(answer)
      }
    }
  }
}

// `version` is the one that this change is being given.
pub fn Forms.answer(edit self, change: Edit, device: Str, version: Version) -> Answered {
  // Each question that's answered has its new answer, and every other question is left alone.
  claim every id, value in change.answers {
    @question(change.form, id).answers.has(Answer { value, device, version })
  }

  claim every form: FormId, id: QuestionId {
    if form != change.form or not change.answers.has(id) {
      @question(form, id) == (old self).question(form, id)
    }
  }

  claim @keeps_unseen(old self, device, change.base)

  var replaced = Map<QuestionId, List<Version>>(), conflicts = List<QuestionId>()
  for id, value in change.answers {
    var question = @question(change.form, id)
    versions = question.answer(Answer { value, device, version }, change.base)
    if not versions.is_empty() { replaced[id] = versions }
    if question.is_conflict() { conflicts.push(id) }
    @questions.put((change.form, id), question)
  }

  Answered { replaced, conflicts }
}

pub fn Forms.resolve(edit self, change: Resolution, device: Str, version: Version) -> Resolved
    fails Rejection {
  claim if fails { identical(self, old self) }
  claim every form: FormId, id: QuestionId {
    if form != change.form or id != change.question {
      @question(form, id) == (old self).question(form, id)
    }
  }

  claim @keeps_unseen(old self, device, change.base)

  var question = @question(change.form, change.question)
  replaced = question.resolve(
    Answer { value: change.value, device, version },
    change.base,
  ) catch e {
    match e {
      :no_conflict => fail Rejection { reason: :no_conflict }
      :unseen_answer => fail Rejection { reason: :unseen_answer }
    }
  }

  @questions.put((change.form, change.question), question)
  Resolved { replaced }
}
