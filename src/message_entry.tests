// Pastes messages into the pages. messages.tests has how they're read, and claiming.tests has what
// comes of their Mine lines.
import ./desk { Desk, back_tab, down, left, paste, right }
import ./meeting { Author, Meeting }
import ./samples { ann_ben_and_cho, with_picks }

// Which pastes are taken as messages, on each page.

test "a message is entered on any page, which stays where it was" {
  page = each(Page.all)
  var user = Desk.on_page(page, ann_ben_and_cho())
  position = user.position()
  screen = user.press(paste("From Ben\n3o 7o\nMine 4, 9"))
  expect screen.contains("Entered the picks from Ben.") and not screen.contains("Mine")
  expect user.state.question is none and user.position() == position
  expect user.state.circle.members[1].picks == Map.of_pairs([(2, :ordinary), (6, :ordinary)])

  // The order is now 3, 7, 1, 2, 4, 5, 6, 8, 9 and so on.
  var later = Desk.on_page(:discussion, user.state.circle)
  later.press("{left.repeat(12)}{right.repeat(4)}run\r{right.repeat(4)}run\r")
  expect [3, 8].all(poem => later.state.circle.poems[poem].author == some(:member(1)))

  user.press("u")
  expect user.state.circle == ann_ben_and_cho() and user.position() == position
}

test "a message is refused on any page, or as one line, and isn't shown" {
  var user = Desk(ann_ben_and_cho())
  for (keys, message) in [
    ("", "From Ben 3o Mine 4, 9"),
    ("", "Mine 4, 9"),
    ("\t\t\t", "Hello\nFrom Ben\nMine 4"),
    (back_tab, "From Dev\n1o"),
  ] {
    screen = user.press("{keys}{paste(message)}")
    expect screen.contains("The message is refused") and user.state.question is none
    expect ["Mine", "Hello", "Dev", "4, 9"].all(word => not screen.contains(word))
  }

  expect user.state.circle == ann_ben_and_cho()
  screen = user.press("\t\t\t{paste("12")}o")
  expect screen.contains("4 entries failed") and screen.contains("Ann Ito:  ○ 12")
}

test "a list of names, or a poem before the shuffle, is still previewed" {
  var user = Desk.on_page(:members, ann_ben_and_cho())
  expect user.press(paste("Dev\nEve")).contains("Add 2 names?")

  var early = Desk.on_page(:poems, Meeting.new())
  screen = early.press(paste("From a high branch\nthe crow leaves"))
  expect screen.contains("· From a high branch / the crow leaves")
}

const pieces = [
  "From Ben\n3o",
  "From",
  "from",
  "Ben",
  "Mine 4",
  "12",
  "0",
  ",",
  "-",
  " ",
  "\t",
  "\u{a0}",
  "\n",
  "\r",
]

type Choices = List<u8> where it.size <= 6

// This is the rule in plain words, for text that's made of those pieces.
fn is_message_on(page: Page, is_shuffled: Bool, text: Str) -> Bool {
  plain = text.replace("\t", " ").replace("\u{a0}", " ").replace("\r", "\n")
  lines = plain.lines().filter(line => not line.is_blank())
  match page {
    :members | :poems => is_shuffled and lines.any(line => line.trim_start().starts_with("From "))
    :picks => lines.size > 1 or lines.any(line => line.trim_chars(ascii_set(" ,")).to_u64() is none)
    :discussion | :booklet => not lines.is_empty()
  }
}

fn try_paste(page: Page, is_shuffled: Bool, text: Str) {
  var circle = ann_ben_and_cho()
  if not is_shuffled { circle.reopen() }
  var user = Desk.on_page(page, circle), expected = App.new(circle)
  position = user.position()
  screen = user.press(paste(text))
  if is_message_on(page, is_shuffled, text) {
    expected.enter_message(text)
    expect screen.contains(
      if expected.failed_entries.is_empty() { "Entered the" } else { "is refused" }
    )
    expect user.position() == position and user.state.question is none and user.state.entry == ""
  } else {
    expect (user.state.question is some(:preview(_))) == (page is :members | :poems)
    expect user.state.entry == if page == :picks and is_shuffled { text } else { "" }
  }

  expect user.state.circle == expected.circle
    and user.state.failed_entries == expected.failed_entries
}

test "on every page, a message is entered or refused and says which, and no other paste is" (
  page: Page,
  is_shuffled: Bool,
  choices: Choices,
) {
  try_paste(page, is_shuffled, choices.map(choice => pieces[choice % pieces.size]).join(""))
}

test "so it is wherever the spaces and line breaks fall" {
  for text in [
    " From Ben\n3o",
    "From \nBen\nMine 4",
    "From\nBen",
    "From\u{a0}Ben",
    " 12,\n",
    "12\n,",
    "4 9",
    " \n",
  ] {
    for page in Page.all { try_paste(page, true, text) }
  }
}

test "a paste in a dialog isn't a message" {
  (page, keys) =
    each((Page.members, "a"), (Page.poems, "e"), (Page.picks, "oc"), (Page.discussion, "r"))
  var user = Desk.on_page(page, ann_ben_and_cho())
  user.press(keys)
  before = copy user.state.circle
  user.press(paste("From Ben\n3o"))
  expect user.state.answer.ends_with("From Ben 3o")
  expect user.state.circle == before and user.state.failed_entries.is_empty()
}

// What a sound message does.

test "a message replaces its senders' picks, as one change" {
  var user = Desk(ann_ben_and_cho())
  user.press("9o\r1o2o3o4o")
  before = copy user.state.circle
  screen = user.press(paste("From ben\n5o, 06o 7s\n7s: One sound: splash.\n\nFrom Cho\n7o"))
  expect screen.contains("Entered the picks from Ben, Cho.") and not screen.contains("failed")
  expect user.press(left).contains("Ann Ito:  ○ 9 (3 left)  ★ (1 left)\n")
  expect user.press(right).contains("Ben:  ○ 5 6 (2 left)  ★ 7\n")
  expect user.press(right).contains("Cho:  ○ 7 (3 left)  ★ (1 left)\n")
  expect user.state.circle.members[1].remarks[6] == "One sound: splash."
  expect user.state.circle.members.map(member => member.remarks.size) == [0, 1, 0]
  expect user.state.circle.points(6) == 3
  user.press("u")
  expect user.state.circle == before
}

test "a message drops the remarks that it doesn't repeat, and leaves absences and turns" {
  var circle = with_picks(["oo", "o."])
  for (poem, reader) in [(0, 0), (1, 0), (0, 1)] { circle.set_remark(poem, reader, "Old.") }
  circle.record_turn(0, 0, :spoke)
  circle.set_absence(0, each(false, true))
  var user = Desk.on_page(:picks, circle)
  user.press(paste("From Ann\n1o\n2o: New."))
  circle.set_remark(0, 0, "")
  circle.set_remark(1, 0, "New.")
  expect user.state.circle == circle
}

test "a message keeps a begun entry as unfinished" {
  var user = Desk(ann_ben_and_cho())
  is_sound = each(true, false)
  screen = user.press("1{paste(if is_sound { "From Ben\n3o" } else { "3o\n4o" })}2o")
  expect screen.contains(`Ann Ito's "1"`) and screen.contains("Ann Ito:  ○ 2 ")
  expect user.state.failed_entries.size == if is_sound { 1 } else { 2 }
}

test "a message that reorders the invitations keeps a speaker who was moved to" {
  (keys, speaker) = each(("", 2), (down, 1), (down.repeat(2), 2))
  var user = Desk.on_page(:discussion, ann_ben_and_cho())
  expect user.press("{keys}{paste("From Cho\n1o")}").contains("Invite Cho")
  user.press("s")
  expect user.state.circle.members[speaker].turns.has(0)
}

test "repeating a message with no Mine line leaves nothing more to undo" {
  var user = Desk(ann_ben_and_cho())
  message = paste("From Ben\n3o")
  expect user.press("{message}5o{message}").contains("Entered the picks from Ben.")
  user.press("u")
  expect user.state.circle.members.map(member => member.picks.keys()) == [[], [2], []]
}

// What a refused message does, and shows.

test "a refusal points to the Picks page from any other" {
  page = each(Page.all)
  var user = Desk.on_page(page, ann_ben_and_cho())
  screen = user.press(paste("From Cho\n13o"))
  expect screen.contains("The message is refused, so none of it was entered.")
  expect screen.contains("was entered. See the Picks page.") == (page != :picks)
}

const no_member = "What follows From isn't the whole name of just one member."
const not_picks = "A line has picks such as 3o 12s, or else one pick, a colon and a remark."
const not_claims = "A Mine line has just that word, a space and poem numbers."
const claims_no_poem = "A Mine line has a number that isn't a poem's."

// Each has a message, the line that's blamed, whose sheet that's in, and the reason.
const refusals: List<(Text, Int, Text?, Text)> = [
  ("Hello\nFrom Ben\n3o", 1, none, "A message has to begin with From and a member's name."),
  ("From Cho\n1o\nFrom Ann\n2o", 3, none, no_member),
  ("From Ben\nFrom Cho Mine 4", 2, none, no_member),
  ("From Ben\nFrom Jasmine", 2, none, no_member),
  ("From Ben\nFrom Mineko", 2, none, no_member),
  ("From Ben\n1o\nFrom Ben\n2o", 3, "Ben", "That member has two sheets in the message."),
  ("From Ben\nFrom Cho\n1o", 1, "Ben", "That sheet has no picks."),
  ("From Ben\n1s 2s", 2, "Ben", "The sheet goes beyond the allowance of special picks."),
  ("From Ben\n3o\n3s", 3, "Ben", "The sheet gives No. 3 both kinds of pick."),
  ("From Ben\n13o", 2, "Ben", "There's no poem 13."),
  ("From Ben\n13o: I wish it were mine.", 2, "Ben", "There's no poem 13."),
  ("From Cho\n1o\nFrom Ben\n13o", 4, "Ben", "There's no poem 13."),
  ("From Ben\n3o 7o: Both fine.", 2, "Ben", not_picks),
  ("From Ben\nmine 4", 2, "Ben", not_picks),
  ("From Ben\nMINE4", 2, "Ben", not_picks),
  ("From Ben\n3o Mine 4", 2, "Ben", not_picks),
  ("From Ben\n4 is mine", 2, "Ben", not_picks),
  ("From Ben\n4: mine", 2, "Ben", not_picks),
  ("From Ben\nMy poems: 4, 9", 2, "Ben", not_picks),
  ("From Ben\nMine\n4, 9", 3, "Ben", not_picks),
  ("From Ben\nMine four", 2, "Ben", not_claims),
  ("From Ben\nMine: 4", 2, "Ben", not_claims),
  ("From Ben\nMine 4, 13", 2, "Ben", claims_no_poem),
  ("From Ben\nMine 49", 2, "Ben", claims_no_poem),
]

// Returns the lines between the header and the table.
fn failure_report(screen: Str) -> List<Text> {
  lines = screen.lines().map(line => Text(line.trim()))
  lines[2..lines.find_where(line => line.contains("Pts")) else panic("there's a table")].list()
}

test "a refused message is kept as one failed entry, which says where and why, and nothing else" {
  var user = Desk(ann_ben_and_cho())
  for (message, _, _, _) in refusals {
    screen = user.press(paste(message))
    expect message.lines().all(line => not screen.contains(line))
  }

  expect user.state.circle == ann_ben_and_cho()
  expect user.press("\t").contains("{refusals.size} entries failed")
  expect user.press("{back_tab}{paste(each("12", "\n12\r\n"))}o").contains("Ann Ito:  ○ 12")
  for dismissed, (message, line, sender, reason) in refusals {
    count = (refusals.size - dismissed).with_noun("entry", "entries")
    var report: List<Text> = ["{count} failed. The oldest is a message, at its line {line}."]
    if sender is some(name) { report.push("That's in {name}'s sheet.") }
    report.push(reason)
    screen = user.press("")
    expect failure_report(screen) == report
    expect message.lines().all(text => not screen.contains(text))
    user.press("d")
  }

  expect user.state.failed_entries.is_empty()
}

test "a sheet that the meeting refuses stops the sheets before it too" {
  var circle = with_picks([".o.", "...", "...", "...", "...", "..."])
  circle.reveal_author(0, each(Author.member(1), :unclaimed))
  (sheet, line, sender, reason) = each(
    ("From Ben\n1o 2o\n3o 2o 4o\n5o\n6o", 6, "Ben", "allowance of ordinary picks"),
    ("From Ben\n2o", 3, "Ben", "pick on No. 1, which is revealed."),
    ("From Ben\n2o\n1s", 5, "Ben", "pick on No. 1, which is revealed."),
    ("From Cho\n2o\n1o: Late.", 5, "Cho", "pick on No. 1, which is revealed."),
  )

  var user = Desk.on_page(:picks, circle)
  screen = user.press(paste("From Ann\n2s: Fine.\n{sheet}"))
  expect screen.contains("at its line {line}.") and screen.contains("in {sender}'s sheet")
  expect screen.contains(reason) and user.state.circle == circle
}

test "a message that comes before there's a table is kept as failed" {
  var circle = Meeting.new()
  circle.add_poem("frog")
  has_member = each(false, true)
  if has_member { circle.add_member("Ben") }
  var user = Desk.on_page(:picks, circle)
  screen = user.press(paste("From Ben\n1o"))
  expect screen.contains("1 entry failed") and user.state.circle == circle
  expect screen.contains(if has_member { "have to be shuffled" } else { "just one member" })
}

test "a failed message keeps its sender's name once they're removed" {
  var user = Desk(ann_ben_and_cho())
  user.press("{paste("From Ben\n13o")}{back_tab}{back_tab}{down}x")
  expect user.state.circle.members.size == 2 and user.press("\t\t").contains("in Ben's sheet")
}
