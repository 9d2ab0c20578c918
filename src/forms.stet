// The answers on every form. Each question is a row of its own, so edits to separate ones merge.
import server/store
import ./changes { Answered, Edit, Rejection, Resolution, Resolved }
import ./ids { FormId, QuestionId, Version }
import ./question { Answer, Question }

pub type Key = (FormId, QuestionId)

// Only the questions that are in conflict are indexed.
data QuestionIndexes { is_conflict: store.Index<Bool> }

QuestionIndexes is store.Indexes<Key, Question> {
  fn add_keys(edit self, _key: Key, question: Question) {
    if question.is_conflict() { @is_conflict.add(true) }
  }
}

pub type Forms {
  questions: store.Table<Key, Question, store.InMemory, QuestionIndexes> = store.Table(),
}

pub Forms is store.Tables

pub fn Forms.new() -> Forms { Forms {} }

pub fn Forms.question(self, form: FormId, id: QuestionId) -> Question {
  @questions.get((form, id)) else Question()
}

pub fn Forms.questions_of(self, form: FormId) -> store.Iter<Key, Question> {
  @questions.all().under(form)
}

pub fn Forms.conflicts(self) -> store.Iter<Key, Question, store.InMemory, store.ByIndex<Key>> {
  @questions.all_with_key(it => it.is_conflict, true)
}

// `version` is the one that this change is being given.
pub fn Forms.answer(edit self, change: Edit, device: Str, version: Version) -> Answered {
  var replaced = Map<QuestionId, List<Version>>(), conflicts = List<QuestionId>()
  for id, value in change.answers {
    var question = @question(change.form, id)
    versions = question.answer(Answer { value, device, version }, change.base)
    if not versions.is_empty() { replaced[id] = versions }
    if question.is_conflict() { conflicts.push(id) }
    @questions.put((change.form, id), question)
  }

  Answered { replaced, conflicts }
}

pub fn Forms.resolve(edit self, change: Resolution, device: Str, version: Version) -> Resolved
    fails Rejection {
  var question = @question(change.form, change.question)
  replaced = question.resolve(
    Answer { value: change.value, device, version },
    change.base,
  ) catch e {
    match e {
      :no_conflict => fail Rejection { reason: :no_conflict }
      :unseen_answer => fail Rejection { reason: :unseen_answer }
    }
  }

  @questions.put((change.form, change.question), question)
  Resolved { replaced }
}
