// Raises the flags that fall due as days pass, with no request. Every copy of the service runs it.
import tasks
import server/db
import ./storage

// A flag has a minute, and this leaves most of that for thousands that fall due together.
const between_looks = 5s

// Runs until the server stops. Each batch is a transaction, so that it holds up no change for long.
pub fn raise_flags() {
  loop {
    // If this task failed instead, it could be a minute before it was started again.
    recounted = db.transaction(tx => storage.recount_some_due(edit tx)) catch e {
      if tasks.is_canceled() { return }
      Log.line("couldn't raise the flags that are due: {e}")
      0
    }

    if recounted == 0 and tasks.sleep(between_looks) != :woke { return }
  }
}
