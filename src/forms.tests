import ./question { Value }

// Answers each of those questions, having seen nothing.
fn Forms.give(
  edit self,
  form: FormId,
  names: [ids.Id],
  value: Value,
  device: Str,
  version: Version,
) {
  for batch in names.chunks(200) {
    answers = Map.of(batch, name => (QuestionId(name), copy value))
    _ = @answer(Edit { form, base: 0, answers }, device, version)
  }
}

fn Forms.shown(self, form: FormId) -> List<Text> {
  @questions_of(form).to_list().map((((_, id), question)) => {
    "{id}: " + question.answers.map(answer => "{answer.device}={answer.value}").join(" ")
  })
}

test "a merge moves each answer, and touches no other form" {
  var forms = Forms()
  forms.give("person:al", ["age", "job"], "x", "ann", 1)
  forms.give("person:al2", ["age", "born"], "y", "ann", 2)
  forms.give("person:al", ["age", "born"], "y", "bo", 3)
  forms.give("person:al22", ["age"], "z", "bo", 4)

  moved = forms.merge("person:al2", "person:al")
  expect moved.answers.values()
    == List.filled<List<Answer>>(2, [Answer { value: "y", device: "ann", version: 2 }])
  expect moved.conflicts == [QuestionId("age")]
  expect forms.shown("person:al") == ["age: ann=x ann=y bo=y", "born: ann=y bo=y", "job: ann=x"]
  expect forms.shown("person:al2").is_empty() and forms.shown("person:al22") == ["age: bo=z"]
}

test "a merge's conflicts are sorted, and are only among the duplicate's questions" {
  var forms = Forms()
  names: List<ids.Id> = ["b", "a_", "a/b", "aa", "a", "a9", "a10", "a.", "a-"]
  for i, device in ["ann", "bo"] {
    forms.give("person:al2", names, copy device, device, i + 1)
    forms.give("person:al", ["other"], copy device, device, i + 3)
  }

  expect forms.merge("person:al2", "person:al").conflicts.map(id => "{id}")
    == ["a", "a-", "a.", "a/b", "a10", "a9", "a_", "aa", "b"]
}

test "a merge moves 1,000 answers and no more, however they're spread over questions" {
  var forms = Forms()
  device_count = each(1, 2, 1_000)
  names = List.filled_by<ids.Id>(1_000 / device_count, i => "q{i}")
  for i in 0..device_count { forms.give("person:al", names, "x", "tablet-{i}", i + 1) }

  var larger = copy forms
  larger.give("person:al", [each<ids.Id>("a", "q0", "z")], "x", "another", 1_001)
  before = larger.questions.all().to_list()
  expect larger.merge("person:al", "person:bea") fails Rejection { reason: :form_too_large }
  expect larger.questions.all().to_list() == before
  expect forms.merge("person:al", "person:bea").answers.values().sum(moved => moved.size) == 1_000
}
