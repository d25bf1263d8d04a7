// Which pastes are taken as messages, on each page.
import ./app { App, Page }
import ./desk { Desk, back_tab, down, left, paste, right }
import ./meeting { Meeting }
import ./samples { ann_ben_and_cho }

test "a message is entered on any page, which stays where it was" {
  page = each(Page.all)
  var user = Desk.on_page(page, ann_ben_and_cho())
  position = user.position()
  screen = user.press(paste("From Ben\n3o 7o\nMine 4, 9"))
  expect screen.contains("Entered the picks from Ben.") and not screen.contains("Mine")
  expect user.state.question is none and user.position() == position
  expect user.state.circle.members[1].picks == Map.of_pairs([(2, :ordinary), (6, :ordinary)])

  // The order is now 3, 7, 1, 2, 4, 5, 6, 8, 9 and so on.
  var later = Desk.on_page(:discussion, user.state.circle)
  later.press("{left.repeat(12)}{right.repeat(4)}run\r{right.repeat(4)}run\r")
  expect [3, 8].all(poem => later.state.circle.poems[poem].author == some(:member(1)))

  user.press("u")
  expect user.state.circle == ann_ben_and_cho() and user.position() == position
}

test "a message is refused on any page, or as one line, and isn't shown" {
  var user = Desk(ann_ben_and_cho())
  for (keys, message) in [
    ("", "From Ben 3o Mine 4, 9"),
    ("", "Mine 4, 9"),
    ("\t\t\t", "Hello\nFrom Ben\nMine 4"),
    (back_tab, "From Dev\n1o"),
  ] {
    screen = user.press("{keys}{paste(message)}")
    expect screen.contains("The message is refused") and user.state.question is none
    expect ["Mine", "Hello", "Dev", "4, 9"].all(word => not screen.contains(word))
  }

  expect user.state.circle == ann_ben_and_cho()
  screen = user.press("\t\t\t{paste("12")}o")
  expect screen.contains("4 entries failed") and screen.contains("Ann Ito:  ○ 12")
}

test "a refusal points to the Picks page from any other" {
  page = each(Page.all)
  var user = Desk.on_page(page, ann_ben_and_cho())
  screen = user.press(paste("From Cho\n13o"))
  expect screen.contains("The message is refused, so none of it was entered.")
  expect screen.contains("was entered. See the Picks page.") == (page != :picks)
}

test "repeating a message with no Mine line leaves nothing more to undo" {
  var user = Desk(ann_ben_and_cho())
  message = paste("From Ben\n3o")
  expect user.press("{message}5o{message}").contains("Entered the picks from Ben.")
  user.press("u")
  expect user.state.circle.members.map(member => member.picks.keys()) == [[], [2], []]
}

test "a message that reorders the invitations keeps a speaker who was moved to" {
  (keys, speaker) = each(("", 2), (down, 1), (down.repeat(2), 2))
  var user = Desk.on_page(:discussion, ann_ben_and_cho())
  expect user.press("{keys}{paste("From Cho\n1o")}").contains("Invite Cho")
  user.press("s")
  expect user.state.circle.members[speaker].turns.has(0)
}

test "a list of names, or a poem before the shuffle, is still previewed" {
  var user = Desk.on_page(:members, ann_ben_and_cho())
  expect user.press(paste("Dev\nEve")).contains("Add 2 names?")

  var early = Desk.on_page(:poems, Meeting.new())
  screen = early.press(paste("From a high branch\nthe crow leaves"))
  expect screen.contains("· From a high branch / the crow leaves")
}

const pieces = [
  "From Ben\n3o",
  "From",
  "from",
  "Ben",
  "Mine 4",
  "12",
  "0",
  ",",
  "-",
  " ",
  "\t",
  "\u{a0}",
  "\n",
  "\r",
]

type Choices = List<u8> where it.size <= 6

// This is the rule in plain words, for text that's made of those pieces.
fn is_message_on(page: Page, is_shuffled: Bool, text: Str) -> Bool {
  plain = text.replace("\t", " ").replace("\u{a0}", " ").replace("\r", "\n")
  lines = plain.lines().filter(line => not line.is_blank())
  match page {
    :members | :poems => is_shuffled and lines.any(line => line.trim_start().starts_with("From "))
    :picks => lines.size > 1 or lines.any(line => line.trim_chars(ascii_set(" ,")).to_u64() is none)
    :discussion | :booklet => not lines.is_empty()
  }
}

fn try_paste(page: Page, is_shuffled: Bool, text: Str) {
  var circle = ann_ben_and_cho()
  if not is_shuffled { circle.reopen() }
  var user = Desk.on_page(page, circle), expected = App.new(circle)
  position = user.position()
  screen = user.press(paste(text))
  if is_message_on(page, is_shuffled, text) {
    expected.enter_message(text)
    expect screen.contains(
      if expected.failed_entries.is_empty() { "Entered the" } else { "is refused" }
    )
    expect user.position() == position and user.state.question is none and user.state.entry == ""
  } else {
    expect (user.state.question is some(:preview(_))) == (page is :members | :poems)
    expect user.state.entry == if page == :picks and is_shuffled { text } else { "" }
  }

  expect user.state.circle == expected.circle
    and user.state.failed_entries == expected.failed_entries
}

test "on every page, a message is entered or refused and says which, and no other paste is" (
  page: Page,
  is_shuffled: Bool,
  choices: Choices,
) {
  try_paste(page, is_shuffled, choices.map(choice => pieces[choice % pieces.size]).join(""))
}

test "so it is wherever the spaces and line breaks fall" {
  for text in [
    " From Ben\n3o",
    "From \nBen\nMine 4",
    "From\nBen",
    "From\u{a0}Ben",
    " 12,\n",
    "12\n,",
    "4 9",
    " \n",
  ] {
    for page in Page.all { try_paste(page, true, text) }
  }
}

test "a paste in a dialog isn't a message" {
  (page, keys) =
    each((Page.members, "a"), (Page.poems, "e"), (Page.picks, "oc"), (Page.discussion, "r"))
  var user = Desk.on_page(page, ann_ben_and_cho())
  user.press(keys)
  before = copy user.state.circle
  user.press(paste("From Ben\n3o"))
  expect user.state.answer.ends_with("From Ben 3o")
  expect user.state.circle == before and user.state.failed_entries.is_empty()
}
