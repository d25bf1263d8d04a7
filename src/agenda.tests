import ./samples { with_picks }

test "points come first, then special picks, then the poem's number" {
  circle = with_picks(["...", "oo.", "..s", "ooo", ".oo"])
  expect order(circle) == [3, 2, 1, 4, 0]
}

test "a poem keeps its place when its author's pick is removed" {
  var circle = with_picks([".o", "s.", ".."])
  expect next_poem(circle) == 1
  circle.reveal_author(1, :member(0))
  expect circle.points(1) == 0 and order(circle) == [1, 0, 2]
  expect next_poem(circle) == 0
}

test "nothing is next once every poem is revealed, or if there are none" {
  var circle = with_picks(["o"])
  circle.reveal_author(0, :unclaimed)
  expect next_poem(circle) is none and next_poem(Meeting.new()) is none
}

test "a corrected pick doesn't interrupt a poem's discussion" {
  var circle = with_picks(["o.", "o."])
  circle.record_turn(0, 0, :spoke)
  circle.set_pick(1, 1, :special)
  expect order(circle) == [1, 0] and next_poem(circle) == 0
}
