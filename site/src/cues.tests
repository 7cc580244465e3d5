import ./helpers/games { visit_to }
import ./rules/aim { Aim }
import ./rules/progress { Progress }
import ./rules/route { Stage }

fn heard_after(stage: Stage, aim: Aim) -> List<Cue> {
  var game = Game(Progress(stage)), heard = List<Cue>()
  game.throw(aim)
  for _ in 0..2000 {
    before = copy game
    game.tick()
    if cue_between(before, game) is some(cue) { heard.push(cue) }
  }

  heard
}

expect heard_after(:apricot_terrace, Aim(40, 80))
  == [:twang, :bell, :ballot, :ballot, :ballot, :onward]

expect heard_after(:gorge, Aim(30, 55)) == [:twang, :bounce]
expect heard_after(:descent, Aim(28, 100)) == [:twang, :onward, :fanfare]

fn heard_on_visit(stage: Stage, aim: Aim) -> List<Cue> {
  var visit = visit_to(stage), heard = List<Cue>()
  visit.throw(aim)
  while not visit.game.can_throw() {
    before = copy visit.game
    visit.tick()
    if cue_on_visit(before, visit) is some(cue) { heard.push(cue) }
  }

  heard
}

expect heard_on_visit(:millstone, Aim(66, 90)) == [:twang, :bell]
expect heard_on_visit(:gorge, Aim(30, 55)) == [:twang, :bounce]
expect heard_on_visit(:descent, Aim(28, 100)) == [:twang, :onward]
