import ../desk { Desk, back_tab, delete, down, escape, left, page_down, page_up, paste, right, up }
import ../meeting { Author }
import ../samples { ann_ben_and_cho, twelve_poems, with_picks }

test "picks are entered by number or with the arrows" {
  var user = Desk.on_page(:picks, with_picks(["..", "..", ".."]))
  user.press("3s1o2o\r{down}s{down}{down}o{left}{up}x")
  expect user.state.circle == with_picks(["o.", ".s", "so"])
}

test "Page Up and Page Down move ten poems, as far as the table's edge, and Delete is x" {
  var user = Desk(ann_ben_and_cho())
  screen = user.press("{page_down}o{page_down}s{page_up}o{page_up}o")
  expect screen.contains("Ann Ito:  ○ 1 2 11 (1 left)  ★ 12")
  expect user.press("11{delete}").contains("Ann Ito:  ○ 1 2 (2 left)  ★ 12")
  expect user.press("13{delete}").contains(`1 entry failed. The oldest is Ann Ito's "13x".`)
}

test "the table opens at the first reader who has no picks, and says when there are no more" {
  var user = Desk(Meeting.new())
  user.press("aAnn\rBen\rCho\r\r\tafrog\r\rs\t")
  expect user.press("").contains("Ann:")
  expect user.press("o\t{back_tab}").contains("Ben:")
  expect user.press("\r\r").contains("That was the last reader.")
}

test "the table shows picks, totals and allowances" {
  var circle = with_picks(["so.", ".oo"])
  circle.reveal_author(1, :member(2))
  var user = Desk.on_page(:picks, circle, (50, 15))
  expect user.press("").lines()[4..12].map(line => line.trim()).join("\n") == """
    1-2 of 2                 Pts   Ann   Ben   Cho
    1 poem 1                   3    ★     ○     ·
    2 poem 2                   1    ·     ○     ×
    ○ ordinary picks               0/4   2/4   1/4
    ★ special picks                1/1   0/1   0/1
    ────────────────────────────────────────────────
    No. 1  poem 1
    Ann:  ○ (4 left)  ★ 1
    """
}

test "a pick beyond the allowance is refused, with the reason" {
  var user = Desk.on_page(:picks, with_picks(["s", "."]))
  expect user.press("2s").contains("no pick of that kind left")
  expect user.state.circle == with_picks(["s", "."])
}

test "a number that isn't a poem's enters nothing" {
  var user = Desk.on_page(:picks, with_picks([".", "."]))
  number = each("0", "3", "21", "99999999999999999999")
  expect user.press("{number}o").contains("There's no poem {number}, so nothing was entered.")
  expect user.state.circle == with_picks([".", "."])
}

test "entries that fail while nobody is looking stay until they're dismissed" {
  var user = Desk.on_page(:picks, twelve_poems())
  first = user.press("1o2o3o4o5o6s\r99o3o7\r")
  entered = copy user.state.circle
  expect sheet_summary(entered, 0) == "Ann Ito:  ○ 1 2 3 4  ★ 6"
  expect sheet_summary(entered, 1) == "Ben:  ○ 3 (3 left)  ★ (1 left)"
  expect first.contains("3 entries failed") and first.contains(`Ann Ito's "5o"`)
  expect first.contains("No ordinary pick was left")
  expect user.press("\t").contains("3 entries failed")

  expect first.contains("d dismiss") and first.contains("q quit")

  second = user.press("{back_tab}d")
  expect second.contains(`Ben's "99o"`) and second.contains("no such poem")
  third = user.press("d")
  expect third.contains(`Ben's "7"`) and third.contains("unfinished")
  expect not user.press("d").contains("failed") and not user.press("\t").contains("failed")
  expect user.state.circle == entered
}

test "a stray character doesn't pick another poem" {
  var user = Desk.on_page(:picks, twelve_poems())
  expect user.press("1 2o1,2o1O2o７o").contains("4 entries failed")
  expect user.state.circle == twelve_poems()
  expect user.press("3o 7o, 12 s").contains("Ann Ito:  ○ 3 7 (2 left)  ★ 12")
  expect user.press("1O").contains(`"1O"`)
  screen = user.press("\x7f0o")
  expect screen.contains("Ann Ito:  ○ 3 7 10 (1 left)") and screen.contains("4 entries failed")
}

test "a failed entry outlasts undo, its reader and the poems' numbers" {
  var user = Desk.on_page(:picks, with_picks(["..", ".."]))
  user.press("1o9ou{back_tab}{back_tab}x\try")
  expect user.state.circle.members.size == 1 and not user.state.circle.is_shuffled
  expect user.press("\t\t").contains("1 entry failed")
  expect user.press(back_tab).contains(`Ann's "9o"`)
  expect not user.press("d").contains("failed")
}

test "the table follows the cursor down and across" {
  var user = Desk.on_page(:picks, with_picks(List.filled(30, ".....")), (40, 14))
  expect not user.press("").contains("Eli")
  screen = user.press("{right}{right}{right}{right}27s")
  expect screen.contains("27 poem 27") and screen.contains("Eli") and not screen.contains("Ann")
  expect ui.highlighted_text(user.frame()).contains("★")
}

fn heading(screen: Str) -> Text {
  line = screen.lines().first_where(line => line.contains("Pts")) else panic("there's a table")
  (line.cut_text("Pts").1 else "").words().list().join(" ")
}

test "the heading cuts a long name short, and points to the readers that don't fit" {
  var circle = with_picks(List.filled(12, "."))
  circle.rename_member(0, "Bartholomew")
  for number in 2..=10 { circle.add_member("M{number}") }
  var user = Desk(circle)
  expect heading(user.press("")) == "Bartho… M2 M3 M4 M5 M6 M7 ›"
  expect user.press("").contains("Bartholomew:  ○")
  expect heading(user.press(right.repeat(9))) == "‹ M4 M5 M6 M7 M8 M9 M10"
}

test "there's no table until there are numbers and readers" {
  var circle = Meeting.new()
  circle.add_poem("frog")
  var early = Desk.on_page(:picks, circle)
  expect early.press("o").contains("Shuffle the poems first")

  circle.shuffle(1)
  var alone = Desk.on_page(:picks, circle)
  expect alone.press("o").contains("Add the readers first")
}

fn remarks(user: Desk) -> List<Text> {
  user.state.circle.members.flat_map(member => member.remarks.map((_, remark) => Text(remark)))
}

test "a message replaces its senders' picks, as one change" {
  var user = Desk(ann_ben_and_cho())
  user.press("9o\r1o2o3o4o")
  before = copy user.state.circle
  screen = user.press(paste("From ben\n5o, 06o 7s\n7s: One sound: splash.\n\nFrom Cho\n7o"))
  expect screen.contains("Entered the picks from Ben, Cho.") and not screen.contains("failed")
  expect sheet_summary(user.state.circle, 0) == "Ann Ito:  ○ 9 (3 left)  ★ (1 left)"
  expect sheet_summary(user.state.circle, 1) == "Ben:  ○ 5 6 (2 left)  ★ 7"
  expect sheet_summary(user.state.circle, 2) == "Cho:  ○ 7 (3 left)  ★ (1 left)"
  expect user.state.circle.members[1].remarks[6] == "One sound: splash." and remarks(user).size == 1
  expect user.state.circle.points(6) == 3
  user.press("u")
  expect user.state.circle == before
}

test "each refused message is kept as one failed entry, which says where and why" {
  refused: List<(Text, Int, Text?, Text)> = [
    ("From Cho\n1o\nFrom Ann\n2o", 3, none, "just one member"),
    ("From Ben\n1s 2s", 2, "Ben", "allowance of special picks"),
    ("From Ben\n13o", 2, "Ben", "no poem 13"),
    ("From Ben\n3o\n3s", 3, "Ben", "No. 3 both kinds"),
    ("From Ben\n3o 7o: Both fine.", 2, "Ben", "a colon and a remark."),
    ("Hello\nFrom Ben\n3o", 1, none, "begin with From"),
    ("From Ben\nFrom Cho\n1o", 1, "Ben", "has no picks"),
    ("From Ben\n1o\nFrom Ben\n2o", 3, "Ben", "two sheets"),
  ]

  var user = Desk(ann_ben_and_cho())
  for (message, _, _, _) in refused { user.press(paste(message)) }
  expect user.state.circle == ann_ben_and_cho() and user.press("").contains("8 entries failed")
  expect user.press("\t").contains("8 entries failed")
  expect user.press("{back_tab}{paste(each("12", "\n12\r\n"))}o").contains("Ann Ito:  ○ 12")
  for (_, line, sender, reason) in refused {
    screen = user.press("")
    expect screen.contains("at its line {line}.") and screen.contains(reason)
    expect if sender is some(name) {
      screen.contains("in {name}'s sheet")
    } else {
      not screen.contains("'s sheet")
    }

    user.press("d")
  }

  expect user.state.failed_entries.is_empty()
}

test "a sheet that the meeting refuses stops the sheets before it too" {
  var circle = with_picks([".o.", "...", "...", "...", "...", "..."])
  circle.reveal_author(0, each(Author.member(1), :unclaimed))
  (sheet, line, sender, reason) = each(
    ("From Ben\n1o 2o\n3o 2o 4o\n5o\n6o", 6, "Ben", "allowance of ordinary picks"),
    ("From Ben\n2o", 3, "Ben", "pick on No. 1, which is revealed."),
    ("From Ben\n2o\n1s", 5, "Ben", "pick on No. 1, which is revealed."),
    ("From Cho\n2o\n1o: Late.", 5, "Cho", "pick on No. 1, which is revealed."),
  )

  var user = Desk.on_page(:picks, circle)
  screen = user.press(paste("From Ann\n2s: Fine.\n{sheet}"))
  expect screen.contains("at its line {line}.") and screen.contains("in {sender}'s sheet")
  expect screen.contains(reason) and user.state.circle == circle
}

test "a message keeps a begun entry as unfinished" {
  var user = Desk(ann_ben_and_cho())
  is_sound = each(true, false)
  screen = user.press("1{paste(if is_sound { "From Ben\n3o" } else { "3o\n4o" })}2o")
  expect screen.contains(`Ann Ito's "1"`) and screen.contains("Ann Ito:  ○ 2 ")
  expect user.state.failed_entries.size == if is_sound { 1 } else { 2 }
}

test "a message drops the remarks that it doesn't repeat, and leaves absences and turns" {
  var circle = with_picks(["oo", "o."])
  for (poem, reader) in [(0, 0), (1, 0), (0, 1)] { circle.set_remark(poem, reader, "Old.") }
  circle.record_turn(0, 0, :spoke)
  circle.set_absence(0, each(false, true))
  var user = Desk.on_page(:picks, circle)
  user.press(paste("From Ann\n1o\n2o: New."))
  circle.set_remark(0, 0, "")
  circle.set_remark(1, 0, "New.")
  expect user.state.circle == circle
}

test "a message that comes before there's a table is kept as failed" {
  var circle = Meeting.new()
  circle.add_poem("frog")
  has_member = each(false, true)
  if has_member { circle.add_member("Ben") }
  var user = Desk.on_page(:picks, circle)
  screen = user.press(paste("From Ben\n1o"))
  expect screen.contains("1 entry failed") and user.state.circle == circle
  expect screen.contains(if has_member { "have to be shuffled" } else { "just one member" })
}

test "a refused line is never quoted" {
  var user = Desk(ann_ben_and_cho())
  line = each(
    "Mine 4, 13",
    "Mine four",
    "mine 4",
    "MINE4",
    "Mine: 4",
    "3o Mine 4",
    "4 is mine",
    "From Cho Mine 4",
    "From Jasmine",
    "From Mineko",
    "13o: I wish it were mine.",
  )
  screen = user.press(paste("From Ben\n{line}"))
  expect screen.contains("at its line 2") and not screen.contains(line)
}

test "a failed message keeps its sender's name once they're removed" {
  var user = Desk(ann_ben_and_cho())
  user.press("{paste("From Ben\n13o")}{back_tab}{back_tab}{down}x")
  expect user.state.circle.members.size == 2 and user.press("\t\t").contains("in Ben's sheet")
}

test "a refused message gives its line and its sender, and no number but a pick's" {
  refused = [
    ("From Ben\nMine\n4, 9", 3),
    ("From Ben\nMy poems: 4, 9", 2),
    ("From Ben\n4: mine", 2),
    ("From Ben\nMine 49", 2),
    ("From Cho\n1o\nFrom Ben\n13o", 4),
  ]

  var user = Desk(ann_ben_and_cho())
  for (message, _) in refused { user.press(paste(message)) }
  expect user.state.circle == ann_ben_and_cho() and user.press("").contains("5 entries failed")
  for (message, line) in refused {
    report = user.press("").lines()[2..5].join("\n").cut_text("failed.").1 else panic("it failed")
    expect message.lines().all(text => not report.contains(text) or text == "Mine")
    expect if line == 4 { report.contains("There's no poem 13.") } else { not report.has('4') }
    expect not report.has('9')
    expect report.contains("at its line {line}") and report.contains("Ben's sheet")
    user.press("d")
  }
}

// These are Home, Shift-Right, Ctrl-J and Ctrl-U.
test "a key that does nothing spoils an entry, but doesn't begin one" {
  key = each("\x1b[H", "\x1b[1;2C", "\n", "\x15")
  var user = Desk(ann_ben_and_cho())
  screen = user.press("1{key}2o")
  expect screen.contains("1 entry failed") and screen.contains(`"1?2o"`)
  expect user.state.circle == ann_ben_and_cho()
  expect user.press("{key}3o").contains("Ann Ito:  ○ 3 (") and user.state.failed_entries.size == 1
}
