// The moments in a game that make a sound.
import ./rules/game { Game }
import ./rules/outing { Outing }
import ./rules/visit { Visit }
import ./rules/wildflower { Wildflower }

pub type Cue = twang | bell | ballot | bounce | onward | fanfare | flower

pub fn cues_for_tick(before: Outing, after: Outing, won: Wildflower?) -> List<Cue> {
  var cues = List<Cue>()
  if won is not none { cues.push(:flower) }
  cue = match after.visit {
    some(visit) => cue_on_visit(before.on_show(), visit)
    none => cue_between(before.election, after.election)
  }

  if cue is some(heard) { cues.push(heard) }
  cues
}

fn cue_between(before: Game, after: Game) -> Cue? {
  if after.progress.ballots > before.progress.ballots { return :ballot }
  match (before.phase, after.phase) {
    (:flying(_), :flying(_)) if before.ticks == 0 => :twang
    (:flying(_), :dangling(_, _)) => :bell
    (:flying(_), :rebounding(_)) => :bounce
    (:flying(_) | :dangling(_, _), :plodding(_, _)) => :onward
    (:plodding(_, _), :ready) if after.is_delivered() => :fanfare
    else => none
  }
}

// A visit's flights all end in a rebound, but each sounds as it would in the election.
fn cue_on_visit(before: Game, after: Visit) -> Cue? {
  match (cue_between(before, after.game), after.ending?.outcome) {
    (some(:bounce), some(:caught)) => :bell
    (some(:bounce), some(:landed)) => :onward
    (cue, _) => cue
  }
}
