// Adds what's missing from data that an older server saved, before any device connects. If that's
// interrupted, the next start carries on. Data that's up to date isn't written to.
//
// Each file in this folder is a part of the module whose private tables it has to reach.
part of state

import server/rules
import ../journal { Backfill }

const upgrade_batch_size = 10_000  // rows in one change

pub fn upgrade() {
  claim State.receive never called

  for rows in Backfill.all {
    while database.state().journal.missing(rows) > 0 {
      database.change(rules.no_caller(), (state, _) => state.backfill_journal(rows))
    }
  }

  vacant = database.state().households.missing_vacancies()
  for batch in vacant.chunks(upgrade_batch_size) {
    database.change(rules.no_caller(), (state, _) => state.backfill_vacancies(batch))
  }
}

fn State.backfill_journal(edit self, rows: Backfill) {
  claim identical(@households, old @households) and identical(@forms, old @forms)
  claim @journal.has_entries_of(old @journal)
  claim if (old self).is_valid() { @is_valid() }
  claim if (old @journal).is_chained() { @journal.is_chained() }

  count = min(@journal.missing(rows), upgrade_batch_size)
  for _ in 0..count { @journal.backfill_next(rows) }
}

fn State.backfill_vacancies(edit self, vacant: [HouseholdId]) {
  claim identical(@forms, old @forms) and identical(@journal, old @journal)
  claim @households.has_rows_of(old @households)

  for household in vacant { @households.update_vacancy(household) }
}
