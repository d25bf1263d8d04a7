import ./samples { with_picks }

test "the sheet has the allowances and the numbered poems, and no names" {
  var circle = with_picks(["so", ".."])
  circle.reveal_author(0, :member(1))
  expect sheet(circle) == """
    Haiku Circle

    Your picks: 4 ordinary, 1 special.

    1. poem 1
    2. poem 2

    """
}

test "the sheet's numbers line up" {
  expect sheet(with_picks(List.filled(12, "."))).contains("\n 9. poem 9\n10. poem 10\n")
}

test "there's no sheet in the order that the poems were handed in" {
  var circle = Meeting.new()
  circle.add_poem("frog")
  expect sheet(circle) fails :not_shuffled
}

test "the booklet ranks poems without their authors' own picks" {
  var circle = with_picks(["s..oo", "oso..", "....."])
  circle.correct_poem(1, "old pond / a frog jumps in/ the sound of water /")
  circle.reveal_author(0, :member(0))
  circle.reveal_author(1, :member(3))
  circle.reveal_author(2, :unclaimed)
  expect booklet(circle) == """
    Haiku Circle

    ----------------------------------------
    No. 2, 4 points

        old pond
        a frog jumps in
        the sound of water
            — Dee

    Special pick of Ben
    Picked by Ann, Cho

    ----------------------------------------
    No. 1, 2 points

        poem 1
            — Ann

    Picked by Dee, Eli

    ----------------------------------------
    No. 3, 0 points

        poem 3
            — (unclaimed)

    """
}

test "the booklet leaves out a poem until its reveal" {
  var circle = with_picks(["so", "o."])
  expect booklet(circle) fails :nothing_revealed

  circle.reveal_author(1, :member(1))
  expect booklet(circle).contains("poem 2") and not booklet(circle).contains("poem 1")
  expect booklet(circle).ends_with("\n1 poem is still to be revealed.\n")
}

test "the booklet has the remarks after the selectors, by the list of members, but not the author's" {
  var circle = with_picks(["oso.o", "o...."])
  for (reader, remark) in [(4, "Wet."), (2, "Mine."), (1, "Heard, not seen."), (0, "So: quiet.")] {
    circle.set_remark(0, reader, remark)
  }

  circle.set_remark(1, 0, "Not revealed yet.")
  circle.reveal_author(0, :member(2))
  expect booklet(circle).ends_with("""
            — Cho

    Special pick of Ben
    Picked by Ann, Eli
    Ann: So: quiet.
    Ben: Heard, not seen.
    Eli: Wet.

    1 poem is still to be revealed.

    """)
}
