fn reread(text: Str) -> Text? { json.encode(try Journal.from_text(text)) }

test "whatever is saved reads back the same" (entries: List<Entry>) {
  var journal = Journal()
  for entry in entries { journal.enter(entry) }
  expect Journal.from_text(json.encode(journal)) == journal
}

test "damage to the rest of a save costs no ballot" {
  rest = each(
    `,"throws":-1`,
    `,"throws":"many"`,
    `,"throws":1e99`,
    `,"winner":"blue_poppy"`,
    `,"winner":7`,
    "",
  )
  expect reread(`{"progress":{"stage":"stair","ballots":29}` + rest + "}")
    == `{"progress":{"stage":"stair","ballots":29},"throws":0}`
}

test "a damaged save keeps every ballot, even one from the middle of a poll" {
  var progress = Progress(:apricot_terrace)
  while progress.stage != :hall {
    text = `{"throws":-1,"progress":` + json.encode(progress) + "}"
    expect Journal.from_text(text)?.progress == progress
    if progress.has_voters_waiting() { progress.take_ballot() } else { progress.move_on() }
  }
}

test "a damaged save at the hall keeps its result, or else flies the last flight again" {
  expect reread(`{"progress":{"stage":"hall","ballots":49},"throws":-1,"winner":"blue_poppy"}`)
    == `{"progress":{"stage":"hall","ballots":49},"throws":0,"winner":"blue_poppy"}`
  expect reread(`{"progress":{"stage":"hall","ballots":49},"throws":20,"winner":"daisy"}`)
    == `{"progress":{"stage":"descent","ballots":49},"throws":20}`
}

test "a save isn't read unless its stage and its ballots are there, and agree" {
  text = each(
    "",
    "null",
    `{"journey":{"stage":"stair","ballots":29}}`,
    `{"progress":{"stage":"stair","ballots":28}}`,
    `{"progress":{"stage":"moon","ballots":29}}`,
  )
  expect Journal.from_text(text) is none
}

test "the largest count of throws that can be read doesn't stop the next throw" {
  var journal = Journal { throws: 1 << 56 }
  journal.enter(:throw)
  expect journal.throws == 1 << 56
}
