// Each request's work on the database. A write returns only once it's on disk, and a read sees only
// what's on disk.
import tasks
import server/listener
import server/marks
import server/rules
import server/slots
import server/store
import ./drawing { Receipt, Stroke, StrokeId }
import ./geometry { Point, whole_canvas }
import ./history { History, Mark }
import ./paint { Amount, Ration }
import ./painters { Badge, Name, Painters }
import ./preview { Preview }
import ./refusal { Refusal }
import ./roles { Moderator }
import ./state { database, State }
import ./strikes { Target }
import ./survey { Query, Survey }

const max_inspected_marks = 100

// Each survey or preview that's running adds to painters' waits, so any more wait in line.
const max_running_reports = 4

// ## Painting

pub fn check_paint(badge: Badge, ration: Ration) -> Amount {
  database.state().painters.available_paint(badge, ration, Clock.now())
}

pub fn draw(badge: Badge, stroke: Stroke, ration: Ration) -> Receipt {
  database.change(rules.no_caller(), (state, tx) => {
    drawing.draw(edit state, badge, stroke, ration, tx.now)
  })
}

// On a full disk, the store would let the removal use the reserve that's kept for moderators. So it
// follows a change that removes nothing, which is refused as a stroke is.
pub fn undo(badge: Badge, last_stroke: StrokeId?) {
  id = database.change(rules.no_caller(), (state, _) => {
    drawing.prepare_undo(edit state, badge, last_stroke)
  })

  database.change(rules.no_caller(), (state, _) => drawing.undo(edit state, badge, id))
}

// ## Tokens

pub fn enroll(moderator: Moderator, name: Name, ration: Ration) -> Text {
  issue_token("{moderator.name} enrolled {name}", (everyone, token, now) => {
    everyone.enroll(name, token, ration, now)
  })
}

pub fn replace_token(moderator: Moderator, name: Name) -> Text {
  issue_token("{moderator.name} replaced the token of {name}", (everyone, token, _) => {
    everyone.replace_token(name, token)
  })
}

// Makes a token, has `assign` give it to a painter, and returns it once that's saved and logged.
fn issue_token(
  log_line: LogLine,
  assign: pure fn(edit Painters, Str, Moment) fails Refusal,
) -> Text {
  token = painters.new_token()
  database.change(rules.no_caller(), (state, tx) => {
    assign(edit state.painters, token, tx.now)
    tx.allow_when_full()  // Replacing a token is how a vandal is locked out.
    tx.log_after_commit(log_line)
  })

  token
}

// ## Reading marks

pub fn inspect(_moderator: Moderator, point: Point) -> List<Mark> {
  store.read_state(database.state(), state => {
    state.history.latest_marks(point, max_inspected_marks)
  })
}

pub fn survey_area(_moderator: Moderator, query: Query) -> Survey {
  run_report(() => {
    snapshot = database.state()
    var found = Survey(query)
    for x in query.area.columns() {
      found = read_in_turn(snapshot, history => found.with_column(history, x))
    }

    found
  })
}

pub fn preview_strike(_moderator: Moderator, target: Target) -> Preview {
  run_report(() => {
    snapshot = database.state()
    if not snapshot.painters.has(target.painter) { fail Refusal.no_such_painter }
    columns = target.area.columns().map(x => {
      read_in_turn(snapshot, history => Preview.of_column(history, target, x))
    })

    Preview.join(target.area, columns)
  })
}

fn run_report<T: Owned, E>(report: fn() -> T fails E) -> T {
  slots.run_when_free("reports", () => max_running_reports, forever, report)
    else fail listener.EndReason.draining
}

// Makes one of a request's many reads. The store lets other tasks run during a long read, but ends
// it after a minute, so an area is read a column at a time.
fn read_in_turn<T: Copy + Owned>(
  snapshot: Frozen<State>,
  reader: pure fn(History) -> T allowing marks.Rows,
) -> T {
  if not tasks.yield_now() { fail listener.EndReason.draining }
  store.read_state(copy snapshot, state => reader(state.history))
}

// ## Strikes

// Returns the strike's id. Once it's saved, it's carried out whether or not anyone waits for it.
pub fn begin_strike(moderator: Moderator, target: Target) -> Text {
  database.change(rules.no_caller(), (state, tx) => {
    if not state.painters.has(target.painter) { fail Refusal.no_such_painter }
    id = tx.new_id()
    strikes.begin(edit state, id, moderator.name, target, tx.now)
    tx.allow_when_full()
    tx.log_after_commit(describe_strike(moderator, target))
    id
  })
}

fn describe_strike(moderator: Moderator, target: Target) -> LogLine {
  line: LogLine = "{moderator.name} struck {target.painter} from {target.from} until {target.until}"
  if target.area == whole_canvas { line } else { "{line} in the area of {target.area.describe()}" }
}
