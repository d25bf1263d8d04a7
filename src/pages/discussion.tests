import ../desk { Desk, back_tab, down, escape, home, left, paste, right }
import ../samples { ann_ben_and_cho, with_picks }

test "the discussion begins with the favorite, and the arrows follow the order" {
  var user = Desk.on_page(:discussion, with_picks(["..", "so", "o."]))
  expect user.press(left).contains("No. 2, 3 points")
  expect user.press(right).contains("No. 3, 1 point")
  expect user.press("{right}{right}").contains("No. 1, 0 points")
}

test "admirers are invited in turn, and then the others" {
  var user = Desk.on_page(:discussion, with_picks([".os"]))
  expect user.press("").contains("Invite Cho")
  expect user.press("s").contains("Invite Ben")
  screen = user.press("p")
  expect screen.contains("Invite Ann") and screen.contains("Not yet heard (2): Ann, Ben")
  expect user.press("ss").contains("Everyone has had a turn")
}

test "someone who speaks out of turn doesn't take the next invitation away" {
  var user = Desk.on_page(:discussion, with_picks(["ooo"]))
  expect user.press("{down}{down}s").contains("Invite Ann")
  user.press("s")
  expect user.state.circle.members.map(member => member.times_spoken()) == [1, 0, 1]
}

test "the page names those who have picks left" {
  var user = Desk.on_page(:discussion, with_picks(["so.", "o.."]))
  expect user.press("").contains("Picks left (2): Ben, Cho")
}

test "picks left are told of just while no poem is revealed, even an absent member's" {
  var user = Desk(ann_ben_and_cho())
  screen = user.press("{paste("From Cho\n1o 2o 3o 4o 5s")}{back_tab}{back_tab}{down}m\t\t\t")
  expect screen.contains("Picks left (2): Ann Ito, Ben") and screen.contains("No. 5, 2 points")
  expect screen.contains("Not yet heard (2): Ann Ito, Cho")
  revealed = user.press("rCho\r")
  expect not revealed.contains("Picks left")
    and revealed.contains("Not yet heard (2): Ann Ito, Cho")
  expect user.press("b").contains("Picks left (2): Ann Ito, Ben")
}

test "there's no discussion before the shuffle" {
  var user = Desk.on_page(:discussion, Meeting.new())
  expect user.press("s").contains("Shuffle the poems first")
}

test "n takes the secretary to each poem once, and back to one that was skipped" {
  var user = Desk.on_page(:discussion, with_picks(["..", "so", "o.", ".s"]))
  expect user.press("{right}{right}{left}").contains("No. 4, 2 points")
  expect user.press("rAnn\rn").contains("No. 2, 3 points")
  expect user.press("rAnn\rn").contains("No. 3, 1 point")
  expect user.press("rAnn\rn").contains("No. 1, 0 points")
  expect user.press("rAnn\rn").contains("Every poem is revealed.")
}

test "an absent member's pick counts, but they aren't invited or waited for" {
  var user = Desk(ann_ben_and_cho())
  user.press("5o\r5o\r5o{back_tab}{back_tab}{home}{down}m")
  screen = user.press("\t\t\t")
  expect screen.contains("No. 5, 3 points") and screen.contains("Not yet heard (2): Ann Ito, Cho")
  waiting = screen.lines().filter(line => line.contains("not yet heard"))
  expect waiting.size == 2 and waiting[0].contains("○ Ann Ito") and waiting[1].contains("○ Cho")

  after = user.press("ss")
  expect after.contains("Everyone has had a turn") and not after.contains("Not yet heard")
  expect not user.press("r").contains("admirer")
  expect user.press("{escape}\t\t{home}{down}m\t\t\t").contains("Invite Ben")
}

test "an absent member keeps their turns, and can be an author" {
  var user = Desk.on_page(:discussion, with_picks(["so"]))
  user.press("s\t\tm\t\t\t")
  expect user.state.circle.members[0].is_absent and user.state.circle.members[0].times_spoken() == 1
  expect user.press("rAnn\r").contains("— Ann")
}
