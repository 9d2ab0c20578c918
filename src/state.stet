// All that's stored, and the rules that every change to it has to follow.
import server/saved_state
import server/store
import ./households { Households }
import ./journal { Journal }

pub type State {
  pub readonly households: Households = Households(),
  pub readonly journal: Journal = Journal(),
}

pub State is store.Tables

pub const database = saved_state.Database<State>.new()

pub State is saved_state.Stored {
  // This runs after every change, and nothing is saved if a rule is broken.
  fn rules(before: State, after: State, edit tx: saved_state.Tx) {
    tx.guard_rule("everyone stays counted", after.households.keeps_everyone(before.households))
  }
}
