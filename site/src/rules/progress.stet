// How far the box has come, and what's in it. This is all that the game knows about the ballots.
// Nobody's choice is recorded here or anywhere else, so there is none to reveal.
import json { Json }
import ./route { Ballots, Stage, electorate }

pub type Progress { pub readonly stage: Stage, pub readonly ballots: Ballots }
  // The box has a ballot for everyone who was passed, and none from further up the road.
  claim @stage.voters_before() <= @ballots <= @stage.voters_before() + @stage.voters
  // It can't arrive at the hall with anybody's ballot missing.
  claim if @stage == :hall { @ballots == electorate }

pub Progress is Json

// The progress of a box that has just come to this stage.
pub fn Progress.new(stage: Stage) -> Progress { Progress { stage, ballots: stage.voters_before() } }

// How many of a stage's people have voted.
pub fn Progress.voted_at(self, stage: Stage) -> Int {
  (@ballots - stage.voters_before()).clamp(0, stage.voters)
}

pub fn Progress.has_voters_waiting(self) -> Bool {
  claim result == (@ballots < @stage.next().voters_before())

  @voted_at(@stage) < @stage.voters
}

// Takes the ballot of the next person in the line, if there is one.
pub fn Progress.take_ballot(edit self) {
  claim @stage == old @stage
  claim @ballots == old @ballots + (if old @has_voters_waiting() { 1 } else { 0 })

  if @has_voters_waiting() { @ballots += 1 }
}

// Goes on to the next stage, unless someone has yet to vote at this one.
pub fn Progress.move_on(edit self) {
  claim @ballots == old @ballots
  claim @stage == (if old @has_voters_waiting() { old @stage } else { (old @stage).next() })

  if not @has_voters_waiting() { @stage = @stage.next() }
}

pub fn Progress.is_behind(self, other: Progress) -> Bool {
  (Int(@stage), @ballots) < (Int(other.stage), other.ballots)
}
