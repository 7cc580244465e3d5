import json

test "the box stays until the whole village has voted, and nobody votes twice" {
  var progress = Progress(:apricot_terrace)
  progress.take_ballot()
  progress.move_on()
  expect progress.stage == :apricot_terrace and progress.ballots == 1

  for _ in 0..10 { progress.take_ballot() }
  progress.move_on()
  expect progress.stage == :millstone and progress.ballots == 3
}

test "each village's turnout is worked out from the total" {
  var progress = Progress(:millstone)
  progress.take_ballot()
  expect Stage.all[..3].map(stage => progress.voted_at(stage)) == [3, 1, 0]
}

test "a save holds a stage and a number, and one that has lost a ballot isn't read" {
  expect json.encode(Progress(:brook)) == `{"stage":"brook","ballots":14}`
  expect json.try_decode<Progress>(`{"stage":"brook","ballots":14}`) == Progress(:brook)
  expect json.try_decode<Progress>(`{"stage":"brook","ballots":13}`) is none
}
