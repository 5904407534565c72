// Sends a viewer the changes in their view.
import error
import tasks
import server/listener { Connection }
import server/store
import ./protocol
import ./state { database }
import ./view { View }

// The least time between a viewer's updates, so that a busy area's changes are sent together.
const update_interval = 50ms

// A pause waits on the connection, since a plain sleep wouldn't notice a request or a reset. Such a
// wait needs a key and a test, so a pause gives it a key that nobody wakes and a test that's false.
const never_woken = tasks.Notify.new()

// Waits until another update may be sent, even if a request arrives.
pub fn pause(edit connection: Connection) {
  _ = connection.wait_for(never_woken, update_interval, () => false)
}

// Sends updates as the picture changes, and returns when the caller's next request begins.
pub fn follow_until_request(edit connection: Connection, edit view: View) {
  loop {
    if connection.wait_for_input_or(never_woken, update_interval, () => false) is :input { return }
    news = database.watch(state => not view.stale_regions(state.picture).is_empty()) catch e {
      drop_viewer(e)
    }

    if connection.wait_for_input_or(news.key, forever, () => news.is_due()) is :input { return }
    send_updates(edit connection, edit view)
    connection.mark_idle()
  }
}

// Each region is read afresh, so that a slow viewer doesn't keep an old state in memory.
pub fn send_updates(edit connection: Connection, edit view: View) {
  // A region that can't be read or sent is never passed over.
  claim if succeeds {
    store.read_state never failed and Connection.send never failed
  }

  for region in view.stale_regions(database.state().picture) {
    catch_up = store.read_state(
      database.state(),
      state => view.catch_up(state.picture, region),
    ) catch e {
      drop_viewer(e)
    }

    connection.send(catch_up.updates.flat_map(protocol.update_frame))
    view.record_sent(catch_up)
  }
}

// Ends the connection, since a viewer who stayed would take a stale picture for the current one.
fn drop_viewer(failure: error.Error) -> never {
  Log.line("can't read the picture for a viewer: {failure}")
  fail listener.EndReason.aborted
}
