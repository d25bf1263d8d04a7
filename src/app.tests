import ./samples { with_picks }

test "a meeting reopens at the stage that it had reached" {
  var early = Meeting.new()
  early.add_member("Ann")
  expect App.new(early).cursor.page == :members
  early.add_poem("frog")
  expect App.new(early).cursor.page == :poems

  var circle = with_picks(["o", "s"])
  expect App.new(circle).cursor.page == :picks and App.new(circle).chosen_poem() == 0
  circle.record_turn(1, 0, :spoke)
  expect App.new(circle).cursor == Cursor { page: :discussion, poem: 1 }
  circle.reveal_author(1, :member(0))
  expect App.new(circle).cursor == Cursor { page: :discussion, poem: 0 }
  circle.reveal_author(0, :member(0))
  expect App.new(circle).cursor.page == :booklet
}
