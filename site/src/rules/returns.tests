test "the lines add up to 25 for the winner and 24 for the other" {
  (winner, votes) = each((Candidate.rhododendron, (25, 24)), (Candidate.blue_poppy, (24, 25)))
  lines = by_village(winner)
  expect lines.map(line => line.ballots()) == [3, 5, 6, 7, 8, 9, 11]
  expect (lines.sum(line => line.rhododendron), lines.sum(line => line.blue_poppy)) == votes

  district = for_district(winner)
  expect (district.rhododendron, district.blue_poppy) == votes
  expect district.ballots() == 49 and district.leader() == winner
}

test "the lone voter is on a line with ten others, who were divided" {
  lines = by_village(each(Candidate.all)).filter(line => line.villages.has(:house_beyond))
  expect lines.map(line => line.villages) == [[Stage.last_barley, Stage.house_beyond]]
  expect lines[0].rhododendron > 1 and lines[0].blue_poppy > 1
}
