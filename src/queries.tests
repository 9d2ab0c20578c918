// Pages of deltas. The random field work in model.tests is too short to fill one.
import ./changes { Change, Edit, Roster }
import ./ids { FormId, HouseholdId, QuestionId }
import ./question { Value }
import ./state { empty_state, pages, send, with_people }

const h1 = HouseholdId("h1")
const h2 = HouseholdId("h2")

fn answer(form: FormId, count: Size, value: Value) -> Change {
  answers = Map.of_pairs(List.filled_by(count, i => (QuestionId("q{i}"), copy value)))
  :answer(Edit { form, base: 0, answers })
}

test "small deltas come 200 to a page, and a full last page has no empty one after it" {
  (count, sizes) =
    each<(Int, List<Int>)>((199, [199]), (200, [200]), (201, [200, 1]), (400, [200, 200]))
  var state = with_people()
  for _ in 1..count {
    _ = send(edit state, "ann", :roster(Roster { household: h1, people: Set() }))
  }

  found = pages(state, each<FormId?>(none, "household:h1"))
  expect found.map(page => page.size) == sizes
  expect found.flat_map(page => page) == List.filled_by(count, i => i + 1)
}

test "a form's pages step over the changes to other forms" {
  var state = with_people()
  for _ in 0..250 {
    _ = send(edit state, "ann", answer("person:al", 1, ""))
    _ = send(edit state, "ann", answer("person:bea", 1, ""))
  }

  found = pages(state, "person:al")
  expect found.size == 2
  expect found.flat_map(page => page) == [1] + List.filled_by(250, i => 2 * i + 2)
}

test "an area's pages step over other changes, and a full last page has no empty one after it" {
  (count, sizes) = each<(Int, List<Int>)>((200, [200]), (201, [200, 1]), (400, [200, 200]))
  var state = empty_state()
  for _ in 0..count {
    for household in [h1, h2] {
      _ = send(edit state, "ann", :roster(Roster { household, people: Set() }))
    }
  }

  found = pages(state, none, h1)
  expect found.map(page => page.size) == sizes
  expect found.flat_map(page => page) == List.filled_by(count, i => 2 * i + 1)
}

test "a delta that's larger than a page ends one, and doesn't stop the download" {
  var state = with_people()
  for _ in 0..2 {
    _ = send(edit state, "ann", answer("person:al", 200, "x".repeat(1_024)))
  }

  _ = send(edit state, "ann", answer("person:al", 1, ""))
  expect pages(state, each<FormId?>(none, "person:al")) == [[1, 2], [3], [4]]
  expect pages(state, none, h1) == [[1, 2], [3], [4]]
}
