// Carries out the saved strikes in the background. They take turns, a batch at a time, so that a
// small one doesn't wait for the end of a large one.
//
// This isn't left to `jobs.when_due`, which would wait for a clock that has been set back.
import tasks
import server/rules
import ./state { database }
import ./strikes

const retry_interval = 1s

// Runs until it's canceled.
pub fn carry_out_strikes() {
  while tasks.may_wait() {
    var has_progressed = false
    for id in wait_for_strikes() {
      if save_batch(id) { has_progressed = true }
    }

    if not has_progressed { _ = tasks.sleep(retry_interval) }
  }
}

// Returns the ids of the unfinished strikes. There may be none, if the wait failed or was canceled.
fn wait_for_strikes() -> List<Text> {
  news = database.watch(state => not strikes.unfinished(state).is_empty()) catch e {
    Log.line("can't look for unfinished strikes: {e}")
    return []
  }

  if not news.key.wait_until(forever, () => news.is_due()) { return [] }
  strikes.unfinished(database.state())
}

// Returns false if the batch fails or panics, which mustn't stop the other strikes or the server.
fn save_batch(id: Str) -> Bool {
  tasks.isolated(() => database.change(rules.no_caller(), (state, tx) => {
    strikes.run_batch(edit state, id)
    tx.allow_when_full()  // The store only lets removals through, and a batch may have none.
  })) catch e {
    if not tasks.is_canceled() {
      Log.line("a strike is held up, and will be tried again: {e}")
    }

    return false
  }

  true
}
