// Which pastes are taken as messages, on each page.
import ./app { Page }
import ./desk { Desk, back_tab, left, paste, right }
import ./meeting { Meeting }
import ./samples { ann_ben_and_cho }

test "a message is entered on any page, which stays where it was" {
  page = each(Page.all)
  var user = Desk.on_page(page, ann_ben_and_cho())
  cursor = user.state.cursor
  screen = user.press(paste("From Ben\n3o 7o\nMine 4, 9"))
  expect screen.contains("Entered the picks from Ben.") and not screen.contains("Mine")
  expect user.state.question is none and user.state.cursor == cursor
  expect user.state.circle.members[1].picks == Map.of_pairs([(2, :ordinary), (6, :ordinary)])

  // The order is now 3, 7, 1, 2, 4, 5, 6, 8, 9 and so on.
  var later = Desk.on_page(:discussion, user.state.circle)
  later.press("{left.repeat(12)}{right.repeat(4)}run\r{right.repeat(4)}run\r")
  expect [3, 8].all(poem => later.state.circle.poems[poem].author == some(:member(1)))

  user.press("u")
  expect user.state.circle == ann_ben_and_cho() and user.state.cursor == cursor
}

test "a message is refused on any page, or as one line, and isn't shown" {
  var user = Desk(ann_ben_and_cho())
  for (keys, message) in [
    ("", "From Ben 3o Mine 4, 9"),
    ("", "Mine 4, 9"),
    ("\t\t\t", "Hello\nFrom Ben\nMine 4"),
    (back_tab, "From Dev\n1o"),
  ] {
    screen = user.press("{keys}{paste(message)}")
    expect screen.contains("The message is refused") and user.state.question is none
    expect ["Mine", "Hello", "Dev", "4, 9"].all(word => not screen.contains(word))
  }

  expect user.state.circle == ann_ben_and_cho()
  screen = user.press("\t\t\t{paste("12")}o")
  expect screen.contains("4 entries failed") and screen.contains("Ann Ito:  ○ 12")
}

test "a list of names, or a poem before the shuffle, is still previewed" {
  var user = Desk.on_page(:members, ann_ben_and_cho())
  expect user.press(paste("Dev\nEve")).contains("Add 2 names?")

  var early = Desk.on_page(:poems, Meeting.new())
  screen = early.press(paste("From a high branch\nthe crow leaves"))
  expect screen.contains("· From a high branch / the crow leaves")
}
