// Tries a failed save again. What that means for another tab's save is left to each save's owner.
import json { Json }
import storage

// A browser doesn't say when storage is ready or has room.
pub const interval = 1s

pub helper until_saved(has_failed: Bool, on.retry) {
  task keep_trying {
    run while has_failed

    loop {
      await sleep(interval)
      on.retry()
    }
  }
}

// A slot keeps what it couldn't write, and writes that with its next change, even an empty one. It
// fails again sooner than write over a save that another tab has made meanwhile.
pub fn write_unsaved<T: Json + Copy + Owned>(saved: storage.slot<T>) {
  saved.change(_ => {})
}
