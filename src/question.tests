// Each step is a device, the version that it had pulled, and its answer. Versions count from 1.
fn after(steps: [(Str, Version, Value)]) -> Question {
  var question = Question()
  for i, (device, base, value) in steps {
    _ = question.answer(Answer { value, device, version: i + 1 }, base)
  }

  question
}

fn Question.shown(self) -> Text { @answers.map(each => "{each.device}={each.value}").join(" ") }

test "an answer replaces one that its device had pulled" {
  var question = after([("ann", 0, "3")])
  expect question.answer(Answer { value: "4", device: "bo", version: 2 }, 1) == [1]
  expect question.shown() == "bo=4" and not question.is_conflict()
}

test "a device that's offline can correct itself" {
  expect after([("ann", 0, "3"), ("ann", 0, "4")]).shown() == "ann=4"
}

test "different answers from the same version are both kept, as a conflict" {
  question = after([("cy", 0, "2"), ("ann", 1, "3"), ("bo", 1, "4")])
  expect question.shown() == "ann=3 bo=4" and question.is_conflict()
}

test "a blank answer can conflict too" {
  expect after([("ann", 0, ""), ("bo", 0, "4")]).is_conflict()
}

test "the same answer twice is no conflict, until one device changes its mind" {
  expect not after([("ann", 0, "3"), ("bo", 0, "3")]).is_conflict()
  expect after([("ann", 0, "3"), ("bo", 0, "3"), ("ann", 0, "5")]).shown() == "bo=3 ann=5"
}

test "seeing a conflict doesn't let a device overwrite it" {
  expect after([("ann", 0, "3"), ("bo", 0, "4"), ("cy", 2, "4")]).shown() == "ann=3 bo=4 cy=4"
  expect after([("ann", 0, "3"), ("bo", 0, "4"), ("ann", 2, "5")]).shown() == "bo=4 ann=5"
}

test "a conflict ends if a device comes to agree" {
  expect not after([("ann", 0, "3"), ("bo", 0, "4"), ("ann", 2, "4")]).is_conflict()
}

// Agreeing ended the conflict, so this is an ordinary correction of answers that Ann has seen.
test "once a device has agreed, its next answer replaces the other side too" {
  expect after([("ann", 0, "3"), ("bo", 0, "4"), ("ann", 2, "4"), ("ann", 2, "3")]).shown()
    == "ann=3"
}

fn ruling(value: Value, version: Version) -> Answer { Answer { value, device: "sue", version } }

test "a resolution replaces every side, and may be a value that neither gave" {
  var question = after([("ann", 0, "3"), ("bo", 0, "4")])
  expect question.resolve(ruling("5", 3), 2) == [1, 2]
  expect question.shown() == "sue=5"
  expect question.resolve(ruling("3", 4), 3) fails :no_conflict
}

test "a resolution can't discard an answer that the supervisor hasn't seen" {
  var question = after([("ann", 0, "3"), ("bo", 0, "4"), ("cy", 0, "5")])
  expect question.resolve(ruling("3", 4), 2) fails :unseen_answer
  expect question.shown() == "ann=3 bo=4 cy=5"
}

test "a stale answer reopens a conflict, and doesn't overwrite its resolution" {
  var question = after([("ann", 0, "3"), ("bo", 0, "4")])
  _ = question.resolve(ruling("3", 3), 2)
  _ = question.answer(Answer { value: "6", device: "bo", version: 4 }, 2)
  expect question.shown() == "sue=3 bo=6" and question.is_conflict()
}

test "answers from another form fall in among these by age, and none is dropped" {
  var question = after([("ann", 0, "3"), ("bo", 0, "3"), ("cy", 0, "3"), ("bo", 0, "3")])
  question.absorb(Question {
    answers: [Answer { value: "4", device: "ann", version: 2 }, ruling("3", 5)],
  })

  expect question.shown() == "ann=3 ann=4 cy=3 bo=3 sue=3" and question.is_conflict()
}
