// The saved data, and the rules that every change to it has to follow.
import server/saved_state
import server/store
import ./history { History }
import ./painters { Painters }
import ./picture { Picture }
import ./strikes { Strike, StrikeIndexes }

pub type State {
  pub painters: Painters = Painters(),
  pub picture: Picture = Picture(),
  pub history: History = History(),
  pub strikes: store.Table<Text, Strike, store.InMemory, StrikeIndexes> = store.Table(),
}

pub State is store.Tables

pub const database = saved_state.Database<State>.new()

pub State is saved_state.Stored {
  fn rules(_before: State, _after: State, edit _tx: saved_state.Tx) {}
}
