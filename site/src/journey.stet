// The saving of the journey: its stage, its ballots, its throws and its result.
import storage
import ./recovery
import ./retry
import ./rules/journal { Entry, Journal }
import ./rules/progress { Progress }

const save_key = "journal"

// Earlier versions saved in `:local`. That save counts while there's no newer one, and is only
// read.
live earlier_save = storage.slot(
  save_key,
  Journal(),
  from_text: Journal.from_text,
  area: :local,
  on.outside_change: remember(),
)

// Only `:unsent` outlasts a crash of the browser.
live saved = storage.slot(
  save_key,
  @earlier_save.value,
  from_text: Journal.from_text,
  area: :unsent,
  on.outside_change: remember(),
)

live spare_keeper = recovery.spare_of(save_key, @saved)

live retrier =
  retry.until_saved(@saved.has_failed, on.retry: if recovery.may_save() { save_again() })

// The journal as this tab last knew it. A save that can't be read is left as it is, and the journey
// goes on in this copy.
var in_memory = @saved.value

pub live is_unreadable =
  @saved.is_unreadable or (@saved.found is none and @earlier_save.is_unreadable)

pub live journal = if @is_unreadable { @in_memory } else { @saved.value }

tested claim @in_memory == @journal

fn remember() { @in_memory = @journal }

// A tab that was frozen may not have heard of another's save.
pub fn read_again() {
  @earlier_save.read_again()
  @saved.read_again()
}

// Once the save has moved, what was done at `progress` is out of date, and may even be from another
// election.
pub fn is_still_at(progress: Progress) -> Bool {
  read_again()
  @journal.progress == progress
}

// The claims in app.stet trust this to change the save only by `Journal.enter`.
pub fn enter(entry: Entry) {
  @in_memory.enter(entry)
  if not @is_unreadable { @saved.change(it => it.enter(entry)) }
}

pub fn wipe() {
  // The slot may already show a new journal in place of an unreadable one, and then `set` would
  // write nothing.
  if @is_unreadable { _ = Storage.set(:unsent, save_key, none) }
  @saved.set(Journal())
  @in_memory = Journal()
}

// The claims in app.stet trust this only to take the journey further on.
pub fn take_back(spares: Map<Text, Text>) {
  spare = Journal.from_text(spares.get(save_key) else return) else return
  read_again()
  if @is_unreadable or not @journal.progress.is_behind(spare.progress) { return }
  @saved.set(spare)
  remember()
}

// This journey gives way to one that another tab saved first.
fn save_again() { retry.write_unsaved(@saved) }
