// Pastes messages that claim poems, and reveals those poems on the Discussion page.
import ./agenda
import ./desk { Desk, left, paste, right }
import ./papers
import ./samples { ann_ben_and_cho }

fn Desk.send(edit self, message: Str) -> ignorable Text {
  @turn_to(:picks)
  @press(paste(message))
}

// Types the keys while the poem with this number is being discussed.
fn Desk.on_poem(edit self, number: Size, keys: Str) -> ignorable Text {
  @turn_to(:discussion)
  place = agenda.order(@state.circle).find(number - 1) else panic("it's in the order")
  @press("{left.repeat(@state.circle.poems.size)}{right.repeat(place)}{keys}")
}

// Returns the name that the poem is then signed with.
fn Desk.reveal_as(edit self, number: Size, typed: Str = "(unclaimed)") -> ignorable Text {
  screen = @on_poem(number, "r{typed}\r")
  signature = screen.cut_text(" — ").1 else panic("the poem is shown")
  signature.cut_text("  ").0
}

fn Desk.picks(self, member: Size) -> List<Size> {
  @state.circle.members[member].picks.keys().map(poem => Size(poem + 1)).sorted()
}

test "a claimed poem goes into the booklet as its claimant's" {
  var user = Desk(ann_ben_and_cho())
  screen = user.press("\r\r4o{paste("From Ben\n3o 7o\nMine 4, 09")}")
  expect screen.contains("Entered the picks from Ben.") and user.picks(1) == [3, 7]
  expect user.state.circle.members[1].used(:ordinary) == 2
  for number in [4, 9, 5] { user.reveal_as(number) }
  booklet = papers.booklet(user.state.circle)
  expect booklet.contains("No. 4, 1 point\n\n    poem 4\n        — Ben\n\nPicked by Cho\n")
  expect booklet.contains("poem 9\n        — Ben\n")
  expect booklet.contains("poem 5\n        — (unclaimed)\n")
}

test "a name that's chosen stands, and the claim outlasts its reveal" {
  var user = Desk(ann_ben_and_cho())
  user.send("From Ben\nMine 4")
  expect user.reveal_as(4, "Cho") == "Cho"
  user.press("b")
  expect user.reveal_as(4) == "Ben"
}

test "a claimant's own pick and remark go at the reveal, as if their name had been chosen" {
  var user = Desk(ann_ben_and_cho()), named = Desk(ann_ben_and_cho())
  user.send("From Ben\n4s: Fine.\nMine 4\nFrom Cho\n4o")
  named.send("From Ben\n4s: Fine.\nFrom Cho\n4o")
  expect user.on_poem(4, "run\r") == named.on_poem(4, "rBen\r")
  expect papers.booklet(user.state.circle) == papers.booklet(named.state.circle)
  expect user.state.circle.points(3) == 1
}

test "a sheet replaces only what it has lines for" {
  var user = Desk(ann_ben_and_cho())
  user.press("\r1o2ocFine.\r")
  before = copy user.state.circle.members
  expect user.send("From Ben\nMine 4").contains("Entered the message from Ben.")
  expect user.picks(1) == [1, 2] and user.state.circle.members == before
  user.send("From Ben\n5o\nFrom Cho\nMine 6\nMine 8 8")
  expect user.picks(1) == [5] and user.picks(2) == []
  expect user.reveal_as(4) == "Ben" and user.reveal_as(6) == "Cho" and user.reveal_as(8) == "Cho"
}

test "a sheet with only Mine lines needn't repeat the picks on revealed poems" {
  var user = Desk(ann_ben_and_cho())
  user.send("From Ben\n1o")
  user.reveal_as(1)
  user.send("From Ben\nMine 4")
  expect user.picks(1) == [1] and user.reveal_as(4) == "Ben"
}

test "later claims replace earlier ones, and are undone with their message" {
  (second, keys, fourth, ninth) = each(
    ("Mine 9", "", "(unclaimed)", "Ben"),
    ("Mine 9", "u", "Ben", "(unclaimed)"),
    ("Mine", "", "(unclaimed)", "(unclaimed)"),
    ("Mine 4", "u", "Ben", "(unclaimed)"),
  )

  var user = Desk(ann_ben_and_cho())
  user.send("From Ben\nMine 4")
  user.send("From Ben\n{second}")
  user.press(keys)
  expect user.reveal_as(4) == fourth and user.reveal_as(9) == ninth
}

test "a refused message claims nothing" {
  var user = Desk(ann_ben_and_cho())
  user.send("From Ben\n3o\nMine 13")
  user.send("From Ben\nMine four")
  user.send("Mine\nFrom Ben\n3o")
  expect user.send("From Ben\nMine 4\nFrom Dev\n1o").contains("4 entries failed")
  expect user.send("From Ben\nMine 4\nFrom Cho\n1s 2s").contains("5 entries failed")
  expect user.state.circle == ann_ben_and_cho() and user.reveal_as(4) == "(unclaimed)"
}

test "reopening the list forgets the claims, and none are taken until the next shuffle" {
  var user = Desk(ann_ben_and_cho())
  user.send("From Ben\nMine 4")
  user.turn_to(:poems)
  user.press("ry")
  expect user.send("From Ben\n{each("Mine 4", "Mine")}").contains("have to be shuffled")
  user.turn_to(:poems)
  user.press("s")
  for number in 1..=12 { expect user.reveal_as(number) == "(unclaimed)" }
}

test "two claims on a poem are told at its reveal, and neither is guessed" {
  var user = Desk(ann_ben_and_cho())
  messages: List<Text> =
    each(["From Ben\nMine 4\nFrom Cho\nMine 4 5"], ["From Cho\nMine 4 5", "From Ben\nMine 4"])
  for message in messages { expect not user.send(message).contains("claim") }
  expect user.state.failed_entries.is_empty() and not user.on_poem(4, "").contains("claim")

  expect user.reveal_as(4) == "(unclaimed)"
  screen = user.press("")
  expect screen.contains("2 members claim this poem: Ben, Cho") and screen.contains("press b")
  expect not user.press("b").contains("claim")
  expect user.reveal_as(4, "Ben") == "Ben"
  expect user.press("").contains("2 members claim") and not user.press("").contains("press b")
  expect user.reveal_as(5) == "Cho" and not user.press("").contains("claim")
}

test "a rival claim that's withdrawn leaves the poem to the other" {
  var user = Desk(ann_ben_and_cho())
  user.send("From Ben\nMine 4\nFrom Cho\nMine 4")
  user.send("From Ben\nMine")
  expect user.reveal_as(4) == "Cho" and not user.press("").contains("claim")
}

test "a rival claim on a revealed poem is told as it's entered, and leaves the reveal" {
  var user = Desk(ann_ben_and_cho())
  user.send("From Ben\nMine 4 5")
  user.reveal_as(4)
  screen = user.send("From Cho\nMine 4 5")
  expect screen.contains("More than one member claims No. 4. See")
  expect screen.contains("Entered the message from Cho.")
  expect not user.send(each("From Cho\n1o", "From Ann Ito\nMine 6")).contains("claim")
  expect user.on_poem(4, "").contains("— Ben") and user.press("").contains("Ben, Cho")
}

test "a message's notice lists each revealed poem that it disputes, by number" {
  var user = Desk(ann_ben_and_cho())
  user.send("From Ben\nMine 4 9")
  for number in [9, 4] { user.reveal_as(number) }
  user.turn_to(:booklet)
  screen = user.press(paste("From Cho\nMine 9 4 5"))
  expect screen.contains("More than one member claims No. 4, No. 9. See the Discussion page.")
  expect screen.contains("Entered the message from Cho.")
}
