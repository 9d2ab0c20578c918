fn person(number: Int) -> PersonId { PersonId("p{number}") }

type Number = Int where 0 <= it < 8

test "an id stands for whoever is at the end of its merges" (pairs: List<(Number, Number)>) {
  var merges = Merges(), next = Map<Int, Int>(), merged_at = Map<Int, Int>()
  for i, (duplicate, into) in pairs {
    (retired, kept) = (end_of(next, duplicate), end_of(next, into))
    if retired == kept { continue }

    merges.retire(person(retired), person(kept), i + 1)
    next[retired] = kept
    merged_at[kept] = i + 1
    for number in 0..8 {
      end = end_of(next, number)
      expect merges.kept(person(number)) == person(end)
      expect merges.is_retired(person(number)) == next.has(number)
      expect merges.merged_at(person(number)) == (merged_at.get(end) else 0)
    }
  }
}

fn end_of(next: Map<Int, Int>, start: Int) -> Int {
  var end = start
  while next.get(end) is some(later) { end = later }
  end
}

test "merging a newcomer rewrites none of a person's other ids, whichever of the two is kept" {
  var merges = Merges()
  for i in 1..100 { merges.retire(person(i - 1), person(i), i) }

  before = merges.members.all().to_list()
  (retired, kept) = each((99, 100), (100, 99))
  merges.retire(person(retired), person(kept), 100)
  expect merges.kept(person(0)) == person(kept)
  expect before.all(((id, member)) => merges.members.get(id) == member)
}
