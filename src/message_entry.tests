// Pastes messages into the pages. messages.tests has how they're read, and claiming.tests has what
// comes of their Mine lines.
import ./desk { Desk, back_tab, down, left, paste, right }
import ./meeting { Author, Meeting }
import ./samples { ann_ben_and_cho, with_picks }

// Which pastes are taken as messages, on each page.

test "a message is entered on any page, which stays where it was" {
  page = each(Page.all)
  var user = Desk.on_page(page, ann_ben_and_cho())
  position = user.position()
  screen = user.press(paste("From Ben\n3o 7o\nMine 4, 9"))
  expect screen.contains("Entered the picks from Ben.") and not screen.contains("Mine")
  expect user.state.question is none and user.position() == position
  expect user.state.circle.members[1].picks == Map.of_pairs([(2, :ordinary), (6, :ordinary)])

  // The order is now 3, 7, 1, 2, 4, 5, 6, 8, 9 and so on.
  var later = Desk.on_page(:discussion, user.state.circle)
  later.press("{left.repeat(12)}{right.repeat(4)}run\r{right.repeat(4)}run\r")
  expect [3, 8].all(poem => later.state.circle.poems[poem].author == some(:member(1)))

  user.press("u")
  expect user.state.circle == ann_ben_and_cho() and user.position() == position
}

test "a message is refused on any page, or as one line, and isn't shown" {
  var user = Desk(ann_ben_and_cho())
  for (keys, message) in [
    ("", "From Ben 3o Mine 4, 9"),
    ("", "Mine 4, 9"),
    ("\t\t\t", "Hello\nFrom Ben\nMine 4"),
    (back_tab, "From Dev\n1o"),
  ] {
    screen = user.press("{keys}{paste(message)}")
    expect screen.contains("The message is refused") and user.state.question is none
    expect ["Mine", "Hello", "Dev", "4, 9"].all(word => not screen.contains(word))
  }

  expect user.state.circle == ann_ben_and_cho()
  screen = user.press("\t\t\t{paste("12")}o")
  expect screen.contains("4 entries failed") and screen.contains("Ann Ito:  ○ 12")
}

test "a list of names, or a poem before the shuffle, is still previewed" {
  var user = Desk.on_page(:members, ann_ben_and_cho())
  expect user.press(paste("Dev\nEve")).contains("Add 2 names?")

  var early = Desk.on_page(:poems, Meeting.new())
  screen = early.press(paste("From a high branch\nthe crow leaves"))
  expect screen.contains("· From a high branch / the crow leaves")
}

const pieces = [
  "From Ben\n3o",
  "From",
  "from",
  "Ben",
  "Mine 4",
  "12",
  "0",
  ",",
  "-",
  " ",
  "\t",
  "\u{a0}",
  "\n",
  "\r",
]

type Choices = List<u8> where it.size <= 6

// This is the rule in plain words, for text that's made of those pieces.
fn is_message_on(page: Page, is_shuffled: Bool, text: Str) -> Bool {
  plain = text.replace("\t", " ").replace("\u{a0}", " ").replace("\r", "\n")
  lines = plain.lines().filter(line => not line.is_blank())
  match page {
    :members | :poems => is_shuffled and lines.any(line => line.trim_start().starts_with("From "))
    :picks => lines.size > 1 or lines.any(line => line.trim_chars(ascii_set(" ,")).to_u64() is none)
    :discussion | :booklet => not lines.is_empty()
  }
}

fn try_paste(page: Page, is_shuffled: Bool, text: Str) {
  var circle = ann_ben_and_cho()
  if not is_shuffled { circle.reopen() }
  var user = Desk.on_page(page, circle), expected = App.new(circle)
  position = user.position()
  screen = user.press(paste(text))
  if is_message_on(page, is_shuffled, text) {
    expected.enter_message(text)
    expect screen.contains(
      if expected.failed_entries.is_empty() { "Entered the" } else { "is refused" }
    )
    expect user.position() == position and user.state.question is none and user.state.entry == ""
  } else {
    expect (user.state.question is some(:preview(_))) == (page is :members | :poems)
    expect user.state.entry == if page == :picks and is_shuffled { text } else { "" }
  }

  expect user.state.circle == expected.circle
    and user.state.failed_entries == expected.failed_entries
}

test "on every page, a message is entered or refused and says which, and no other paste is" (
  page: Page,
  is_shuffled: Bool,
  choices: Choices,
) {
  try_paste(page, is_shuffled, choices.map(choice => pieces[choice % pieces.size]).join(""))
}

test "so it is wherever the spaces and line breaks fall" {
  for text in [
    " From Ben\n3o",
    "From \nBen\nMine 4",
    "From\nBen",
    "From\u{a0}Ben",
    " 12,\n",
    "12\n,",
    "4 9",
    " \n",
  ] {
    for page in Page.all { try_paste(page, true, text) }
  }
}

test "a paste in a dialog isn't a message" {
  (page, keys) =
    each((Page.members, "a"), (Page.poems, "e"), (Page.picks, "oc"), (Page.discussion, "r"))
  var user = Desk.on_page(page, ann_ben_and_cho())
  user.press(keys)
  before = copy user.state.circle
  user.press(paste("From Ben\n3o"))
  expect user.state.answer.ends_with("From Ben 3o")
  expect user.state.circle == before and user.state.failed_entries.is_empty()
}

// What a sound message does.

fn remarks(user: Desk) -> List<Text> {
  user.state.circle.members.flat_map(member => member.remarks.map((_, remark) => Text(remark)))
}

test "a message replaces its senders' picks, as one change" {
  var user = Desk(ann_ben_and_cho())
  user.press("9o\r1o2o3o4o")
  before = copy user.state.circle
  screen = user.press(paste("From ben\n5o, 06o 7s\n7s: One sound: splash.\n\nFrom Cho\n7o"))
  expect screen.contains("Entered the picks from Ben, Cho.") and not screen.contains("failed")
  expect user.press(left).contains("Ann Ito:  ○ 9 (3 left)  ★ (1 left)\n")
  expect user.press(right).contains("Ben:  ○ 5 6 (2 left)  ★ 7\n")
  expect user.press(right).contains("Cho:  ○ 7 (3 left)  ★ (1 left)\n")
  expect user.state.circle.members[1].remarks[6] == "One sound: splash." and remarks(user).size == 1
  expect user.state.circle.points(6) == 3
  user.press("u")
  expect user.state.circle == before
}

test "a message drops the remarks that it doesn't repeat, and leaves absences and turns" {
  var circle = with_picks(["oo", "o."])
  for (poem, reader) in [(0, 0), (1, 0), (0, 1)] { circle.set_remark(poem, reader, "Old.") }
  circle.record_turn(0, 0, :spoke)
  circle.set_absence(0, each(false, true))
  var user = Desk.on_page(:picks, circle)
  user.press(paste("From Ann\n1o\n2o: New."))
  circle.set_remark(0, 0, "")
  circle.set_remark(1, 0, "New.")
  expect user.state.circle == circle
}

test "a message keeps a begun entry as unfinished" {
  var user = Desk(ann_ben_and_cho())
  is_sound = each(true, false)
  screen = user.press("1{paste(if is_sound { "From Ben\n3o" } else { "3o\n4o" })}2o")
  expect screen.contains(`Ann Ito's "1"`) and screen.contains("Ann Ito:  ○ 2 ")
  expect user.state.failed_entries.size == if is_sound { 1 } else { 2 }
}

test "a message that reorders the invitations keeps a speaker who was moved to" {
  (keys, speaker) = each(("", 2), (down, 1), (down.repeat(2), 2))
  var user = Desk.on_page(:discussion, ann_ben_and_cho())
  expect user.press("{keys}{paste("From Cho\n1o")}").contains("Invite Cho")
  user.press("s")
  expect user.state.circle.members[speaker].turns.has(0)
}

test "repeating a message with no Mine line leaves nothing more to undo" {
  var user = Desk(ann_ben_and_cho())
  message = paste("From Ben\n3o")
  expect user.press("{message}5o{message}").contains("Entered the picks from Ben.")
  user.press("u")
  expect user.state.circle.members.map(member => member.picks.keys()) == [[], [2], []]
}

// What a refused message does, and shows.

test "a refusal points to the Picks page from any other" {
  page = each(Page.all)
  var user = Desk.on_page(page, ann_ben_and_cho())
  screen = user.press(paste("From Cho\n13o"))
  expect screen.contains("The message is refused, so none of it was entered.")
  expect screen.contains("was entered. See the Picks page.") == (page != :picks)
}

test "each refused message is kept as one failed entry, which says where and why" {
  refused: List<(Text, Int, Text?, Text)> = [
    ("From Cho\n1o\nFrom Ann\n2o", 3, none, "just one member"),
    ("From Ben\n1s 2s", 2, "Ben", "allowance of special picks"),
    ("From Ben\n13o", 2, "Ben", "no poem 13"),
    ("From Ben\n3o\n3s", 3, "Ben", "No. 3 both kinds"),
    ("From Ben\n3o 7o: Both fine.", 2, "Ben", "a colon and a remark."),
    ("Hello\nFrom Ben\n3o", 1, none, "begin with From"),
    ("From Ben\nFrom Cho\n1o", 1, "Ben", "has no picks"),
    ("From Ben\n1o\nFrom Ben\n2o", 3, "Ben", "two sheets"),
  ]

  var user = Desk(ann_ben_and_cho())
  for (message, _, _, _) in refused { user.press(paste(message)) }
  expect user.state.circle == ann_ben_and_cho() and user.press("").contains("8 entries failed")
  expect user.press("\t").contains("8 entries failed")
  expect user.press("{back_tab}{paste(each("12", "\n12\r\n"))}o").contains("Ann Ito:  ○ 12")
  for (_, line, sender, reason) in refused {
    screen = user.press("")
    expect screen.contains("at its line {line}.") and screen.contains(reason)
    expect if sender is some(name) {
      screen.contains("in {name}'s sheet")
    } else {
      not screen.contains("'s sheet")
    }

    user.press("d")
  }

  expect user.state.failed_entries.is_empty()
}

test "a refused line is never quoted" {
  var user = Desk(ann_ben_and_cho())
  line = each(
    "Mine 4, 13",
    "Mine four",
    "mine 4",
    "MINE4",
    "Mine: 4",
    "3o Mine 4",
    "4 is mine",
    "From Cho Mine 4",
    "From Jasmine",
    "From Mineko",
    "13o: I wish it were mine.",
  )
  screen = user.press(paste("From Ben\n{line}"))
  expect screen.contains("at its line 2") and not screen.contains(line)
}

test "a refused message gives its line and its sender, and no number but a pick's" {
  refused = [
    ("From Ben\nMine\n4, 9", 3),
    ("From Ben\nMy poems: 4, 9", 2),
    ("From Ben\n4: mine", 2),
    ("From Ben\nMine 49", 2),
    ("From Cho\n1o\nFrom Ben\n13o", 4),
  ]

  var user = Desk(ann_ben_and_cho())
  for (message, _) in refused { user.press(paste(message)) }
  expect user.state.circle == ann_ben_and_cho() and user.press("").contains("5 entries failed")
  for (message, line) in refused {
    report = user.press("").lines()[2..5].join("\n").cut_text("failed.").1 else panic("it failed")
    expect message.lines().all(text => not report.contains(text) or text == "Mine")
    expect if line == 4 { report.contains("There's no poem 13.") } else { not report.has('4') }
    expect not report.has('9')
    expect report.contains("at its line {line}") and report.contains("Ben's sheet")
    user.press("d")
  }
}

test "a sheet that the meeting refuses stops the sheets before it too" {
  var circle = with_picks([".o.", "...", "...", "...", "...", "..."])
  circle.reveal_author(0, each(Author.member(1), :unclaimed))
  (sheet, line, sender, reason) = each(
    ("From Ben\n1o 2o\n3o 2o 4o\n5o\n6o", 6, "Ben", "allowance of ordinary picks"),
    ("From Ben\n2o", 3, "Ben", "pick on No. 1, which is revealed."),
    ("From Ben\n2o\n1s", 5, "Ben", "pick on No. 1, which is revealed."),
    ("From Cho\n2o\n1o: Late.", 5, "Cho", "pick on No. 1, which is revealed."),
  )

  var user = Desk.on_page(:picks, circle)
  screen = user.press(paste("From Ann\n2s: Fine.\n{sheet}"))
  expect screen.contains("at its line {line}.") and screen.contains("in {sender}'s sheet")
  expect screen.contains(reason) and user.state.circle == circle
}

test "a message that comes before there's a table is kept as failed" {
  var circle = Meeting.new()
  circle.add_poem("frog")
  has_member = each(false, true)
  if has_member { circle.add_member("Ben") }
  var user = Desk.on_page(:picks, circle)
  screen = user.press(paste("From Ben\n1o"))
  expect screen.contains("1 entry failed") and user.state.circle == circle
  expect screen.contains(if has_member { "have to be shuffled" } else { "just one member" })
}

test "a failed message keeps its sender's name once they're removed" {
  var user = Desk(ann_ben_and_cho())
  user.press("{paste("From Ben\n13o")}{back_tab}{back_tab}{down}x")
  expect user.state.circle.members.size == 2 and user.press("\t\t").contains("in Ben's sheet")
}
