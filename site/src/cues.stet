// The moments in a game that make a sound.
import ./rules/game { Game }
import ./rules/visit { Visit }

pub type Cue = twang | bell | ballot | bounce | onward | fanfare | flower

pub fn cue_between(before: Game, after: Game) -> Cue? {
  if after.progress.ballots > before.progress.ballots { return :ballot }
  match (before.phase, after.phase) {
    (:flying(_), :flying(_)) if before.ticks == 0 => :twang
    (:flying(_), :dangling(_, _)) => :bell
    (:flying(_), :rebounding(_)) => :bounce
    (:flying(_) | :dangling(_, _), :plodding(_, _)) => :onward
    (:plodding(_, _), :ready) if after.is_delivered() => :fanfare
    else => none
  }
}

// A visit's flights all end in a rebound, but each sounds as it would in the election.
pub fn cue_on_visit(before: Game, after: Visit) -> Cue? {
  match (cue_between(before, after.game), after.ending?.outcome) {
    (some(:bounce), some(:caught)) => :bell
    (some(:bounce), some(:landed)) => :onward
    (cue, _) => cue
  }
}
