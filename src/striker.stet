// Carries out the saved strikes in the background. They take turns, a batch at a time, so that a
// small one doesn't wait for the end of a large one.
//
// This isn't left to `jobs.when_due`, which would wait for a clock that has been set back.
must only panic explicitly  // A panic in a shared value would end the server.

import tasks
import server/rules
import ./state { database }
import ./strikes

const retry_interval = 1s

// How long a strike's saves have to go on failing before it's held up.
const time_to_hold_up = 10s

pub shared port Holdups = FailingStrikes { record_failure, record_progress, is_held_up }

// From the start of a strike's first failed save to the end of its latest, with no progress
// between. Only another failure makes it longer, so a save that's merely slow never holds a strike
// up.
data Outage { from: MonotonicTime, until: MonotonicTime }

pub type FailingStrikes { by_id: Map<Text, Outage> = Map() }

pub fn FailingStrikes.new() -> FailingStrikes { FailingStrikes {} }

fn FailingStrikes.record_failure(edit self, id: Str, save: Outage) {
  @by_id.get_or_insert(id, save).until = save.until
}

fn FailingStrikes.record_progress(edit self, id: Str) { @by_id.swap_remove(id) }

fn FailingStrikes.is_held_up(self, id: Str) -> Bool {
  @by_id.get(id) is some(outage) and outage.until - outage.from >= time_to_hold_up
}

// Runs until it's canceled.
pub fn carry_out_strikes() {
  while tasks.may_wait() {
    var has_progressed = false
    for id in wait_for_strikes() {
      if save_batch(id) { has_progressed = true }
    }

    if not has_progressed { _ = tasks.sleep(retry_interval) }
  }
}

// Returns the ids of the unfinished strikes. There are only none if the wait failed or was
// canceled.
fn wait_for_strikes() -> List<Text> {
  loop {
    news = database.watch(state => not strikes.unfinished(state).is_empty()) catch e {
      Log.line("can't look for unfinished strikes: {e}")
      return []
    }

    if not news.key.wait_until(forever, () => news.is_due()) { return [] }

    // A watch may be due with nothing to see, as it is at startup and after any large change.
    ids = strikes.unfinished(database.state())
    if not ids.is_empty() or not tasks.may_wait() { return ids }
  }
}

// Returns false if the batch fails or panics, which mustn't stop the other strikes or the server.
fn save_batch(id: Str) -> Bool {
  started_at = Clock.monotonic()
  tasks.isolated(() => database.change(rules.no_caller(), (state, tx) => {
    strikes.run_batch(edit state, id)
    tx.allow_when_full()  // The store only lets removals through, and a batch may have none.
  })) catch e {
    if not tasks.is_canceled() {
      Log.line("a strike is held up, and will be tried again: {e}")
    }

    Holdups.record_failure(id, Outage { from: started_at, until: Clock.monotonic() })
    return false
  }

  Holdups.record_progress(id)
  true
}
