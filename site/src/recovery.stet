// After a crash the page opens with older saves, and Stet puts back the newer ones a moment later.
// A save that's written before then stays as it is, and what the crash took from it is lost.
//
// Stet can't put a save back if storage is full, or if the browser's database is very slow. It
// doesn't say so either, so each save has a spare among the page's files.
import json { Json }
import storage
import ./retry

// Stet gives up on the database after 20 seconds.
const doubtful_delay = 15s

// This is more than the journey and a full album take together.
const bytes_for_saves = 1000

const spare_prefix = "spare/"

// Where the request for the spares stands. After a refusal it's made again.
type Request = unanswered | refused | answered

var request = Request.unanswered

// Stet takes a tab's calls on the database in order, and its own is the first. So it's done once
// the request has had any reply, even a refusal.
pub fn may_save() -> Bool { @request != :unanswered }

// The claims in app.stet can't see the condition of an `await until`, so this asks by a plain call.
pub fn wait_to_save() {
  while not may_save() { await until @request != :unanswered }
}

// Asks for the spares until the browser gives them, and hands them over if they may be needed.
pub fn recover(take_back: fn(Map<Text, Text>)) {
  began = Clock.monotonic()
  loop {
    if await read_spares() is some(spares) {
      // A spare is written after its save, so it can be the newer only if Stet may have failed.
      is_late = @request == :refused or Clock.monotonic() - began > doubtful_delay
      if is_late or not has_room_for(spares) { take_back(spares) }
      @request = :answered
      return
    }

    @request = :refused
    await sleep(retry.interval)
  }
}

// Gives those that differ from their saves, by key, or none if the browser refuses.
fn read_spares() -> Map<Text, Text>? {
  var spares = Map<Text, Text>()
  for (name, file) in try await Storage.files(spare_prefix) {
    key = name[spare_prefix.size..]
    text = await Files.read_text(file) else continue
    if Storage.get(:unsent, key) != text { spares[key] = text }
  }

  spares
}

fn has_room_for(spares: Map<Text, Text>) -> Bool {
  if spares.is_empty() { return true }
  has_room = Storage.set(:local, "room", " ".repeat(bytes_for_saves))
  _ = Storage.set(:local, "room", none)
  has_room
}

// Keeps a spare of the slot that's saved under `key`.
pub helper spare_of<T: Json + Copy + Owned + Equal>(key: Str, saved: storage.slot<T>) {
  task keep_up {
    // The old spare stays until it has been read, and for as long as its save can't be written.
    run while @request == :answered and not saved.has_failed
    restart on saved.found

    await write_spare(key)
  }
}

fn write_spare(key: Str) {
  file = Storage.get(:unsent, key).map(text => Files.from_bytes(key, "application/json", text))
  _ = await Storage.set_file(spare_prefix + key, file)
}
