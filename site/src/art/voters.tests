import ../helpers/games { sure_aim, thrown }
import ../helpers/polls { polls_at, villages, watch_poll }
import ../rules/aim { Aim }
import ../rules/progress { Progress }
import ./load

// These enclose the drawings in mule.stet, load.stet and person.stet.
const mule_outline = [
  (-68, 30), (-62, -20), (38, -84), (77, -86), (122, -6), (105, 18), (45, 60), (-50, 60),
]

const box_outline = [
  (-25, -43), (-9, -52), (9, -52), (25, -43), (27, -18), (23, 1), (-23, 1), (-27, -18),
]

const body = Area { left: -17.0, top: -93.0, right: 17.0, bottom: 1.0 }

fn points_around(outline: [(Int, Int)], place: fn(Vector) -> Vector) -> List<Vector> {
  corners = outline.map(((x, y)) => place(Vector(F64(x), F64(y))))
  points_along(corners + [corners[0]])
}

fn points_along(corners: [Vector]) -> List<Vector> {
  List.filled_by(
    (corners.size - 1) * 8,
    i => corners[i / 8].toward(corners[i / 8 + 1], F64(i % 8) / 8.0),
  )
}

fn covers_a_voter(points: [Vector], figures: [Figure]) -> Bool {
  figures.any(figure => points.any(point => {
    at = point - figure.feet
    (body.left < at.x < body.right and body.top < at.y < body.bottom)
      or (at - figure.posture.hand).length() < 5.0
  }))
}

fn expect_no_voter_covered(game: Game) {
  (pair, figures) = (game.pose(), figures_at(game.progress.stage, game))
  box = points_around(box_outline, point => load.on_box(pair.box, game.progress.ballots, point))
  mule = points_around(mule_outline, point => pair.mule.position + point.turned(pair.mule.turn))
  expect not covers_a_voter(box, figures)
  expect not covers_a_voter(points_along(load.points_along_rope(pair)), figures)
  expect not covers_a_voter(mule, figures)
}

test "nothing covers a voter at Swallows' Eave or The House Beyond" {
  (stage, aim) = each((Stage.swallows_eave, Aim(33, 74)), (Stage.house_beyond, Aim(26, 70)))
  watch_poll(thrown(stage, aim), 1, expect_no_voter_covered)
}

test "nothing covers a voter in any village, however its poll began" {
  set_time_limit(120s)
  for poll in polls_at(each(villages)) { watch_poll(poll, 3, expect_no_voter_covered) }
}

test "each ballot goes from its voter's hand to the slot, and is counted only once it's in" {
  village = each(villages)
  var game = thrown(village, sure_aim(village))
  var ticks_in_slot = 0
  while game.progress.has_voters_waiting() {
    voter = game.progress.voted_at(village)
    figure = figures_at(village, game)[voter]
    ballot = figure.ballot else panic("a voter who is waiting has no ballot")
    if game.line_moved_at(village) <= F64(voter) + 0.5 {
      expect (ballot.position - figure.feet - figure.posture.hand).length() < 8.0
    }

    if ballot.height.abs() < 5.0 {
      box = game.pose().box
      slot = load.on_box(box, game.progress.ballots, load.slot)
      expect (ballot.position - slot).length() < 5.0 and ballot.turn == box.turn
      ticks_in_slot += 1
    }

    game.tick()
    if game.progress.voted_at(village) > voter {
      expect ticks_in_slot >= 9 and ballot.height < -4.5
      ticks_in_slot = 0
    }
  }
}

test "on a visit the villagers stand as they do after their poll, with no ballots" {
  village = each(villages)
  onlookers = onlookers_at(village, course_of(village).ring else panic("the village has no ring"))
  expect onlookers == figures_at(village, Game(Progress(:hall)))
  expect onlookers.size == village.voters and onlookers.all(figure => figure.ballot is none)
}
