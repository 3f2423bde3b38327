fn said(recalls: Recollection) -> Text {
  sentence(recalls)
    .map(piece => match piece {
      :words(text) | :stressed(text) => text
      :person(dancer) => "the {dancer.name}"
    })
    .join("")
}

test "each kind of memory says what it means" {
  expect said(:parted(:baker, :nurse)) == "I held the baker’s hand until the nurse arrived."
  expect said(:faced(:baker, 6))
    == "When there were six of us, I stood directly opposite the baker."
  expect said(:held(:baker, 8)) == "When there were eight of us, I was hand in hand with the baker."
  expect said(:held_by(:left, :baker, 3))
    == "When there were three of us, the baker held my left hand."
  expect said(:never_held(:baker)) == "I never held the baker’s hand."
  expect said(:arrived_by(:right, :baker)) == "As I stepped in, I gave my right hand to the baker."
  expect said(:arrived_facing(:baker)) == "I stepped in directly opposite the baker."
  expect said(:arrived_after(:baker)) == "When I stepped in, the baker was already dancing."
  expect said(:arrived_as(5)) == "When I stepped in, that made five of us."
  expect said(:opened) == "I was one of the three who opened the dance."
}
