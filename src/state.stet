// The saved data, and the rules that every change to it has to follow.
import server/saved_state
import server/store
import ./geometry { Point }
import ./history { History }
import ./painters { Name, Painters }
import ./picture { Picture }
import ./strikes { Strike, StrikeIndexes }
import ./tile { Revision }

pub type State {
  pub painters: Painters = Painters(),
  pub picture: Picture = Picture(),
  pub history: History = History(),
  pub strikes: store.Table<Text, Strike, store.InMemory, StrikeIndexes> = store.Table(),
}

pub State is store.Tables

pub const database = saved_state.Database<State>.new()

pub State is saved_state.Stored {
  fn rules(before: State, after: State, edit tx: saved_state.Tx) {
    proved require if before.is_consistent() { after.is_consistent() }
    proved require if before.is_consistent() { after.hands_out_no_paint(before, tx.now) }
    proved require if before.is_consistent() { after.has_no_free_marks(before, tx.now) }
    proved require if before.is_consistent() { after.loses_only_struck_or_undone_marks(before) }
    proved require if before.is_consistent() { after.keeps_strikes(before) }
    proved require if before.is_consistent() { after.picture.extends(before.picture) }
  }
}

// Every pixel shows its latest surviving mark, the tiles' versions agree, and no strike has missed
// a mark.
pub spec fn State.is_consistent(self) -> Bool {
  @picture.is_valid()
    and @history.is_valid(@picture.revision())
    and (every point: Point { @history.is_top_color(point, @picture.color_at(point)) })
    and every id: Text {
      if @strikes.row(id) is some(strike) {
        strike.last_revision <= @picture.revision() and strike.has_missed_nothing(@history)
      }
    }
}

pub proof fn a_new_canvas_is_consistent() { claim State {}.is_consistent() }

// ## What a change may do

// Whether the change added a stroke of this painter's, and charged them a unit for each pixel.
spec fn State.has_sold_stroke(self, before: State, painter: Name, now: Moment) -> Bool {
  @picture.revision() > before.picture.revision()
    and @history.footprint((painter, now, @picture.revision())) is some(points)
    and @painters.has_charged(before.painters, painter, points.size, now)
}

// A painter's allowance only changes by paying for a stroke. Nor is a painter ever removed, since
// enrolling them again would then fill it.
spec fn State.hands_out_no_paint(self, before: State, now: Moment) -> Bool {
  every name: Name {
    if before.painters.allowance_of(name) is some(had) {
      @painters.allowance_of(name) == some(had) or @has_sold_stroke(before, name, now)
    }
  }
}

// A mark is only added as part of a stroke that its painter pays for.
pub spec fn State.has_no_free_marks(self, before: State, now: Moment) -> Bool {
  every point: Point {
    every at: Revision {
      if @history.mark(point, at) is some(mark) and before.history.mark(point, at) != some(mark) {
        at == @picture.revision()
          and mark.time == now
          and @has_sold_stroke(before, mark.painter, now)
      }
    }
  }
}

// Whether the change removed all of the marks that were painted at `revision`, and left every other
// mark and all paint alone.
pub spec fn State.has_undone(self, before: State, revision: Revision) -> Bool {
  identical(@painters, before.painters) and every point: Point {
    every at: Revision {
      @history.mark(point, at) == if at == revision { none } else { before.history.mark(point, at) }
    }
  }
}

// A mark stays as it is, unless its whole stroke is undone or a saved strike covers it.
spec fn State.loses_only_struck_or_undone_marks(self, before: State) -> Bool {
  every point: Point {
    every at: Revision {
      if before.history.mark(point, at) is some(mark) and @history.mark(point, at) != some(mark) {
        @has_undone(before, at) or any id: Text {
          before.strikes.row(id) is some(strike) and strike.covers(point, mark, at)
        }
      }
    }
  }
}

// A strike is never dropped, and goes on covering the same marks.
spec fn State.keeps_strikes(self, before: State) -> Bool {
  every id: Text {
    if before.strikes.row(id) is some(order) {
      @strikes.row(id) is some(kept)
        and kept.target == order.target
        and kept.last_revision == order.last_revision
    }
  }
}
