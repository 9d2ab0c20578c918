// The answers on every form. Each question is a row of its own, so edits to separate ones merge.
import server/store
import ./changes { Answered, Edit }
import ./ids { FormId, QuestionId, Version }
import ./question { Answer, Question }

pub type Forms { questions: store.Table<(FormId, QuestionId), Question> = store.Table() }
pub Forms is store.Tables

pub fn Forms.new() -> Forms { Forms {} }

pub fn Forms.question(self, form: FormId, id: QuestionId) -> Question {
  @questions.get((form, id)) else Question()
}

// `version` is the one that this change is being given.
pub fn Forms.answer(edit self, change: Edit, device: Str, version: Version) -> Answered {
  var replaced = Map<QuestionId, List<Version>>(), conflicts = List<QuestionId>()
  for id, value in change.answers {
    var question = @question(change.form, id)
    versions = question.answer(Answer { value, device, version }, change.base)
    if not versions.is_empty() { replaced[id] = versions }
    if question.is_conflict() { conflicts.push(id) }
    @questions.put((change.form, id), question)
  }

  Answered { replaced, conflicts }
}
