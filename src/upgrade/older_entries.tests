test "entries that were saved with no digests get the ones that they would have had" {
  journal = journal_of([entry(1), entry(2), entry(3)])
  var upgraded = copy journal
  upgraded.digests.clear()
  while upgraded.missing(:digests) > 0 { upgraded.backfill_next(:digests) }
  expect upgraded.digests.all().to_list() == journal.digests.all().to_list()
}

test "an outcome that was saved before merges is sent and hashed as it was" {
  (saved, text) = each<(OutcomeV1, Text)>(
    (:listed(Listed { added: [], elsewhere: [] }), `{"type":"listed","added":[],"elsewhere":[]}`),
    (:moved, `{"type":"moved"}`),
    (
      :answered(Answered { replaced: Map(), conflicts: [] }),
      `{"type":"answered","replaced":{},"conflicts":[]}`,
    ),
    (:resolved(Resolved { replaced: [2, 3] }), `{"type":"resolved","replaced":[2,3]}`),
    (:rejected(Rejection { reason: :no_conflict }), `{"type":"rejected","reason":"no_conflict"}`),
  )
  expect json.encode(saved.upgrade()) == text
}
