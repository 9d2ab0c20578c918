// One question on one form, and which of its answers a new one replaces.
import server/store
import ./ids { Version }

const max_value_size = 1_024

pub type Value = Text where it.size <= max_value_size, "may have at most 1024 bytes"

// `version` is that of the change which gave this answer.
pub data Answer { value: Value, device: Text, version: Version }

// The answers that nobody has replaced, oldest first. Two that agree are both kept, since either
// device may yet change its mind without knowing of the other.
pub type Question { pub readonly answers: List<Answer> = [] }
pub Question is store.Row

pub fn Question.new() -> Question { Question {} }

// Whether its answers are oldest first, with no version twice and none after `latest`.
pub spec fn Question.is_valid(self, latest: Int) -> Bool {
  (every answer in @answers { answer.version <= latest }) and every j in 0..@answers.size {
    every i in 0..j { @answers[i].version < @answers[j].version }
  }
}

// Whether the answers differ.
pub spec fn disagree(answers: [Answer]) -> Bool {
  any one in answers {
    any other in answers { one.value != other.value }
  }
}

pub fn Question.is_conflict(self) -> Bool {
  claim result == disagree(@answers)

  first = @answers.first() else return false
  @answers.any(answer => answer.value != first.value)
}

// A device has seen all that it had pulled, which is up to `base`, and all that it wrote itself.
fn Answer.was_seen_by(self, device: Str, base: Version) -> Bool {
  @version <= base or @device == device
}

// Whether a new answer from `device` takes the place of `earlier`, which is one of this question's.
pub spec fn Question.gives_up(self, earlier: Answer, device: Str, base: Int) -> Bool {
  earlier.device == device or (earlier.version <= base and not disagree(@answers))
}

// Whether this is `before` with `new` recorded, and `replaced` has the versions that it lost.
pub spec fn Question.has_recorded(
  self,
  before: Question,
  new: Answer,
  base: Int,
  replaced: [Version],
) -> Bool {
  opaque
  kept = before.answers.filter(earlier => not before.gives_up(earlier, new.device, base))
  lost = before.answers.filter(earlier => before.gives_up(earlier, new.device, base))
  @answers == kept + [new] and replaced == lost.map(earlier => earlier.version)
}

// Since no two answers share a version, `replaced` names just those that are gone.
pub proof fn replaced_are_gone(
  after: Question,
  before: Question,
  new: Answer,
  base: Int,
  replaced: [Version],
) {
  require after.has_recorded(before, new, base, replaced), before.is_valid(new.version - 1)

  claim every earlier in before.answers {
    replaced.has(earlier.version) != after.answers.has(earlier)
  }
}

// Records an answer from a device that had pulled up to `base`, and returns the versions of those
// that it replaces. In a conflict, a device can only replace its own.
pub fn Question.answer(edit self, take new: Answer, base: Version) -> List<Version> {
  claim @has_recorded(old self, new, base, result)
  claim @answers.has(new)
  claim every answer in @answers { answer == new or (old @answers).has(answer) }
  claim if (old self).is_valid(new.version - 1) { @is_valid(new.version) }

  // Another device's answer stays if this one hadn't seen it, or if it's one side of a conflict.
  claim every earlier in old @answers {
    if earlier.device != new.device and (earlier.version > base or old @is_conflict()) {
      @answers.has(earlier)
    }
  }

  // So a disagreement is never hidden.
  claim every earlier in old @answers {
    if earlier.device != new.device and earlier.version > base and earlier.value != new.value {
      @is_conflict()
    }
  }

  // Nor does a device that's up to date start a conflict.
  claim if not old @is_conflict()
      and (old @answers).all(earlier => earlier.version <= base or earlier.device == new.device) {
    @answers == [new]
  }

  is_conflict = @is_conflict()
  var kept = List<Answer>(), replaced = List<Version>()
  for answer in @answers {
    is_replaced = if is_conflict {
      answer.device == new.device
    } else {
      answer.was_seen_by(new.device, base)
    }

    if is_replaced { replaced.push(answer.version) } else { kept.push(answer) }
  }

  @answers = kept + [new]
  replaced
}

// Whether this has the answers of `before` and those that were `moved`, and no others, oldest
// first.
pub spec fn Question.has_absorbed(self, before: Question, moved: [Answer]) -> Bool {
  @answers.size == before.answers.size + moved.size
    and (every answer: Answer {
      @answers.has(answer) == (before.answers.has(answer) or moved.has(answer))
    })
    and every j in 0..@answers.size {
      every i in 0..j { @answers[i].version <= @answers[j].version }
    }
}

// Whether no answer to this question has the version of one to `other`.
pub spec fn Question.shares_no_version(self, other: Question) -> Bool {
  every mine in @answers {
    every theirs in other.answers { mine.version != theirs.version }
  }
}

// Adds the answers that this question had on another form, and replaces none.
pub fn Question.absorb(edit self, other: Question) {
  claim @has_absorbed(old self, other.answers)
  claim every latest: Int {
    if (old self).is_valid(latest)
        and other.is_valid(latest)
        and (old self).shares_no_version(other) {
      @is_valid(latest)
    }
  }

  @answers.extend(other.answers)
  @answers.sort_by(answer => answer.version)
}

pub type Unresolvable = no_conflict | unseen_answer

// Replaces all sides of a conflict with one answer, and returns their versions. It fails if one of
// them arrived after the supervisor last looked.
pub fn Question.resolve(edit self, take new: Answer, base: Version) -> List<Version>
    fails Unresolvable {
  claim succeeds
    == (old @is_conflict()
      and (old @answers).all(side => side.version <= base or side.device == new.device))
  claim (fails :no_conflict) == not old @is_conflict()
  claim @answers == if succeeds { [new] } else { old @answers }
  claim if succeeds { result == (old @answers).map(side => side.version) }

  if not @is_conflict() { fail Unresolvable.no_conflict }
  if not @answers.all(answer => answer.was_seen_by(new.device, base)) {
    fail Unresolvable.unseen_answer
  }

  replaced = @answers.map(answer => answer.version)
  @answers = [new]
  replaced
}
