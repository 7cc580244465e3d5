test "a flower counts once, and an album reads back as it was saved" (
  entries: List<(Stage, Wildflower?)>,
) {
  var album = Album(), won = Set<Wildflower>()
  for (stage, flower) in entries {
    album.enter(stage, flower)
    if flower is some(new) { _ = won.add(new) }
  }

  expect album.label() == "{won.size} of 14 flowers"
  expect json.try_decode<Album>(json.encode(album)) == album
}

test "no part of a saved album passes for the whole" {
  text = `{"flowers":["musk_rose","indigo"],"reached":"stair"}`
  expect json.try_decode<Album>(text)?.count() == 2
  expect json.try_decode<Album>(each(text[..each(0..text.size)], "\{}", `{"flowers":[]}`)) is none
}
