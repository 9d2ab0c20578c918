// Adds what's missing from data that an older server saved, before any device connects. If that's
// interrupted, the next start carries on. Data that's up to date isn't written to.
import server/rules
import ./state { State, database }

const batch_size = 10_000  // rows in one change

pub fn run() {
  claim State.receive never called

  while database.state().journal.missing_digests() > 0 {
    database.change(rules.no_caller(), (state, _) => {
      state.add_digests(min(state.journal.missing_digests(), batch_size))
    })
  }

  while database.state().journal.missing_places() > 0 {
    database.change(rules.no_caller(), (state, _) => {
      state.add_places(min(state.journal.missing_places(), batch_size))
    })
  }

  missing = database.state().households.missing_vacancies()
  for batch in missing.chunks(batch_size) {
    database.change(rules.no_caller(), (state, _) => state.add_vacancies(batch))
  }
}
