// The saved data, and the rules that every change to it has to follow.
import server/saved_state
import server/store
import ./geometry { Point }
import ./history { History }
import ./painters { Painters }
import ./picture { Picture }
import ./strikes { Strike, StrikeIndexes }

pub type State {
  pub painters: Painters = Painters(),
  pub picture: Picture = Picture(),
  pub history: History = History(),
  pub strikes: store.Table<Text, Strike, store.InMemory, StrikeIndexes> = store.Table(),
}

pub State is store.Tables

pub const database = saved_state.Database<State>.new()

pub State is saved_state.Stored {
  fn rules(before: State, after: State, edit _tx: saved_state.Tx) {
    proved require if before.is_consistent() { after.is_consistent() }
  }
}

// Every pixel shows its latest surviving mark, and no strike has missed a mark.
pub spec fn State.is_consistent(self) -> Bool {
  @history.is_valid(@picture.revision())
    and (every point: Point { @history.is_top_color(point, @picture.color_at(point)) })
    and every id: Text {
      if @strikes.row(id) is some(strike) {
        strike.last_revision <= @picture.revision() and strike.has_missed_nothing(@history)
      }
    }
}

pub proof fn a_new_canvas_is_consistent() { claim State {}.is_consistent() }
