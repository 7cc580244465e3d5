// What's kept of the journey in the browser, to outlast a reload.
import json { Json }
import ./count { Candidate }
import ./progress { Progress }

pub type Journal {
  pub readonly progress: Progress = Progress(:apricot_terrace),
  pub readonly throws: Size = 0,
  winner: Candidate? = none,
}
  // No result exists, even in storage, until the box reaches the hall.
  claim (@winner is none) == (@progress.stage != :hall)
  // Until the box is at the hall, nothing that's entered can wipe the journey or set it back.
  claim every method {
    if old @progress.stage != :hall {
      @progress.ballots >= old @progress.ballots
        and Int(@progress.stage) >= Int(old @progress.stage)
    }
  }

// `lot` becomes the winner if that progress is the box's arrival at the hall.
pub type Entry = throw | advance(progress: Progress, lot: Candidate) | another_election

pub Journal is Json { is_saved = true }

pub fn Journal.new() -> Journal { Journal {} }

// The only way to learn the winner, which app.stet keeps to the notice at the hall.
pub fn Journal.declared_winner(self) -> Candidate? { @winner }

// Reads a save, or what can be rescued of a damaged one. It's none unless the stage and the ballots
// are there, and agree.
pub fn Journal.from_text(text: Str) -> Journal? {
  saved = json.parse(text) catch _ { return none }
  progress = saved.at("progress").decode<Progress>() catch _ { return none }
  if json.try_decode<Journal>(text) is some(whole) { return whole }

  throws = saved.at("throws").decode<Size>() catch _ { 0 }
  if progress.stage != :hall { return Journal { progress, throws } }

  // If the result has been lost, the last flight is flown again, with every ballot.
  winner = saved.at("winner").decode<Candidate>() catch _ {
    return Journal { progress: Progress(:descent), throws }
  }

  Journal { progress, throws, winner }
}

pub fn Journal.enter(edit self, entry: Entry) {
  // Whatever has been gathered is kept.
  claim if entry is :advance(progress, _) {
    @progress.ballots >= progress.ballots and Int(@progress.stage) >= Int(progress.stage)
  }

  // Nothing else is added, and only asking for another election takes anything away.
  claim match entry {
    :throw => @progress == old @progress
    :advance(progress, _) => @progress == old @progress or @progress == progress
    :another_election => self == (if old @progress.stage == :hall { Journal() } else { old self })
  }

  // A result stands for as long as its election does.
  claim if old @winner is not none and entry is not :another_election { @winner == old @winner }

  match entry {
    :throw => @throws = Size.of(@throws + 1) else @throws
    :advance(progress, lot) => @record(progress, lot)
    // The tab that asks may be showing an old result, while another is partway up the mountain.
    :another_election => if @progress.stage == :hall { self = Journal() }
  }
}

fn Journal.record(edit self, progress: Progress, lot: Candidate) {
  // A tab that has fallen behind can't save over ballots that another has gathered.
  claim @progress.ballots == max(old @progress.ballots, progress.ballots)
  claim if old @winner is not none { @winner == old @winner }

  if not @progress.is_behind(progress) { return }
  @progress = progress
  if progress.stage == :hall { @winner = lot }
}

// Until the hall, the journal is the same whichever flower is drawn. Even there, it differs only in
// its winner. Nothing calls this, since it's here to be proved.
pub fn keeps_the_lot_secret(
  journal: Journal,
  progress: Progress,
  one: Candidate,
  other: Candidate,
) -> Bool {
  claim result

  var first = copy journal, second = copy journal
  first.enter(:advance(progress, one))
  second.enter(:advance(progress, other))
  first.progress == second.progress
    and first.throws == second.throws
    and (progress.stage == :hall or first == second)
}
