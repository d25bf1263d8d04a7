import ./agenda
import ./meeting { Turn }
import ./samples { with_picks }

test "the admirer who has spoken least is first, even ahead of a special pick" {
  var circle = with_picks(["ooo.", "soo.", "oo.."])
  circle.record_turn(0, 0, :spoke)
  circle.record_turn(2, 0, :spoke)
  circle.record_turn(0, 2, :spoke)
  expect queue(circle, 1) == [1, 2, 0, 3]
}

test "a tie goes to whoever has the fewest chances left, and then to a special pick" {
  var circle = with_picks(["ooss", "o.o."])
  expect queue(circle, 0) == [3, 1, 2, 0]

  circle.reveal_author(1, :unclaimed)
  expect queue(circle, 0) == [2, 3, 0, 1]
}

test "a pass ends a member's turn on that poem, and doesn't count as speaking" {
  var circle = with_picks(["oo", "oo"])
  circle.record_turn(0, 0, :spoke)
  circle.record_turn(0, 1, :passed)
  expect queue(circle, 0).is_empty() and queue(circle, 1) == [1, 0]
  expect circle.record_turn(0, 1, :spoke) fails :turn_taken
}

test "a poem that nobody picked is offered to the quietest" {
  var circle = with_picks(["o..", "..."])
  circle.record_turn(0, 0, :spoke)
  expect queue(circle, 1) == [1, 2, 0]
}

test "everyone is heard, though there's time for just one speaker on each poem" {
  var circle = with_picks(["ssoo", "oo..", "o.o.", "o..."])
  while agenda.next_poem(circle) is some(poem) {
    circle.record_turn(poem, queue(circle, poem)[0], :spoke)
    circle.reveal_author(poem, :unclaimed)
  }

  expect circle.members.all(member => member.times_spoken() == 1)
}

test "a poem's discussion ends at its reveal" {
  var circle = with_picks(["o"])
  circle.reveal_author(0, :unclaimed)
  expect circle.record_turn(0, 0, :spoke) fails :already_revealed
}

test "turns don't outlive the numbers that they were recorded under" {
  var circle = with_picks(["."])
  circle.record_turn(0, 0, :spoke)
  circle.reopen()
  expect circle.members[0].turns.is_empty()
  expect circle.record_turn(0, 0, :spoke) fails :not_shuffled
}

test "a turn that's taken back might never have been recorded" {
  var without = with_picks(["so", "o.", ".."]), mistaken = copy without
  mistaken.record_turn(2, 0, each(Turn.all))
  for (poem, member) in [(0, 0), (1, 0), (2, 1)] {
    without.record_turn(poem, member, :spoke)
    mistaken.record_turn(poem, member, :spoke)
  }

  mistaken.take_back_turn(2, 0)
  expect mistaken == without
  expect mistaken.take_back_turn(2, 0) fails :no_turn
}

test "a revealed poem keeps its turns" {
  var circle = with_picks(["o"])
  circle.record_turn(0, 0, :spoke)
  circle.reveal_author(0, :unclaimed)
  expect circle.take_back_turn(0, 0) fails :already_revealed
}
