// The election, and any visit that has broken into it. Play goes to one or the other, never both.
import ./aim { Aim }
import ./album { Album }
import ./game { Game, is_winning_flower }
import ./progress { Progress }
import ./route { Stage }
import ./visit { Visit }
import ./wildflower { Wildflower }

pub type Outing { pub readonly election: Game, pub readonly visit: Visit? = none }
  // Nothing that's done on a visit changes the election, down to its misses.
  claim every method except [take_up] {
    if old @visit is not none { identical(@election, old @election) }
  }

pub fn Outing.new(progress: Progress) -> Outing { Outing { election: Game(progress) } }

pub fn Outing.on_show(self) -> read Game {
  if @visit is some(visit) { visit.game } else { @election }
}

// Takes up the journey that's saved, which another tab may have moved on. A visit continues.
pub fn Outing.take_up(edit self, progress: Progress) {
  claim @election.progress == progress and identical(@visit, old @visit)

  @election = Game(progress)
}

// Returns false if the visit isn't allowed.
pub fn Outing.begin_visit(edit self, stage: Stage, album: Album) -> Bool {
  claim result == (album.has_passed(stage) and (old self).on_show().phase is :ready)
  claim if result { @visit is some(visit) and visit.game.progress.stage == stage }
  claim identical(@election, old @election)

  @visit = Visit.begin(stage, album, @on_show()) else return false
  true
}

pub fn Outing.end_visit(edit self) {
  claim @visit is none and identical(@election, old @election)

  @visit = none
}

pub fn Outing.throw(edit self, aim: Aim) {
  claim (@visit is none) == (old @visit is none)

  if edit @visit is some(visit) { visit.throw(aim) } else { @election.throw(aim) }
}

pub fn Outing.let_go(edit self) {
  if @visit is none { @election.let_go() }
}

// Returns the flower that's won in this instant, if one is.
pub fn Outing.tick(edit self) -> Wildflower? {
  spec before = (old self).on_show()
  claim result
    == (if is_winning_flower(before) { Wildflower.at(before.progress.stage) } else { none })

  if edit @visit is some(visit) { visit.tick() } else { @election.tick() }
}
