// After a crash the page opens with older saves, and Stet puts back the newer ones a moment later.
// A save that's written before then stays as it is, and what the crash took from it is lost.

// How often a save that has failed is tried again, since a browser doesn't say when there's room.
pub const retry_interval = 1s

var has_waited = false

// Stet says nothing if there's nothing to put back. But it takes a tab's calls on the browser's
// database in order, and that one is the first. So it's done once any file has been looked for,
// even if that's refused.
task wait_for_saves {
  _ = await Storage.get_file("any")
  @has_waited = true
}

pub fn is_over() -> Bool { @has_waited }

// The claim in app.stet can't see the condition of an `await until`, so this asks by a plain call.
pub fn wait() {
  while not is_over() { await until @has_waited }
}
