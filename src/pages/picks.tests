import ../desk {
  Desk, back_tab, backspace, ctrl_j, ctrl_u, delete, down, escape, home, left, page_down, page_up,
  paste, right, shift_right, up,
}
import ../meeting { Author }
import ../samples { ann_ben_and_cho, two_anns_and_ben, with_picks }

test "picks are entered by number or with the arrows" {
  var user = Desk.on_page(:picks, with_picks(["..", "..", ".."]))
  user.press("3s1o2o\r{down}s{down}{down}o{left}{up}x")
  expect user.state.circle == with_picks(["o.", ".s", "so"])
}

test "Page Up and Page Down move ten poems, as far as the table's edge, and Delete is x" {
  var user = Desk(ann_ben_and_cho())
  screen = user.press("{page_down}o{page_down}s{page_up}o{page_up}o")
  expect screen.contains("Ann Ito:  ○ 1 2 11 (1 left)  ★ 12")
  expect user.press("11{delete}").contains("Ann Ito:  ○ 1 2 (2 left)  ★ 12")
  expect user.press("13{delete}").contains(`1 entry failed. The oldest is Ann Ito's "13x".`)
}

test "the table opens at the first reader who has no picks, and says when there are no more" {
  var user = Desk(Meeting.new())
  user.press("aAnn\rBen\rCho\r\r\tafrog\r\rs\t")
  expect user.press("").contains("Ann:")
  expect user.press("o\t{back_tab}").contains("Ben:")
  expect user.press("\r\r").contains("That was the last reader.")
}

test "the table shows picks, totals and allowances" {
  var circle = with_picks(["so.", ".oo"])
  circle.reveal_author(1, :member(2))
  var user = Desk.on_page(:picks, circle, (50, 15))
  expect user.press("").lines()[4..12].map(line => line.trim()).join("\n") == """
    1-2 of 2                 Pts   Ann   Ben   Cho
    1 poem 1                   3    ★     ○     ·
    2 poem 2                   1    ·     ○     ×
    ○ ordinary picks               0/4   2/4   1/4
    ★ special picks                1/1   0/1   0/1
    ────────────────────────────────────────────────
    No. 1  poem 1
    Ann:  ○ (4 left)  ★ 1
    """
}

test "a pick beyond the allowance is refused, with the reason" {
  var user = Desk.on_page(:picks, with_picks(["s", "."]))
  expect user.press("2s").contains("no pick of that kind left")
  expect user.state.circle == with_picks(["s", "."])
}

test "a number that isn't a poem's enters nothing" {
  var user = Desk.on_page(:picks, with_picks([".", "."]))
  number = each("0", "3", "21", "99999999999999999999")
  expect user.press("{number}o").contains("There's no poem {number}, so nothing was entered.")
  expect user.state.circle == with_picks([".", "."])
}

test "entries that fail while nobody is looking stay until they're dismissed" {
  var user = Desk.on_page(:picks, two_anns_and_ben())
  first = user.press("1o2o3o4o5o6s\r99o3o7\r")
  entered = copy user.state.circle
  expect sheet_summary(entered, 0) == "Ann Ito:  ○ 1 2 3 4  ★ 6"
  expect sheet_summary(entered, 1) == "Ben:  ○ 3 (3 left)  ★ (1 left)"
  expect first.contains("3 entries failed") and first.contains(`Ann Ito's "5o"`)
  expect first.contains("No ordinary pick was left")
  expect user.press("\t").contains("3 entries failed")

  expect first.contains("d dismiss") and first.contains("q quit")

  second = user.press("{back_tab}d")
  expect second.contains(`Ben's "99o"`) and second.contains("no such poem")
  third = user.press("d")
  expect third.contains(`Ben's "7"`) and third.contains("unfinished")
  expect not user.press("d").contains("failed") and not user.press("\t").contains("failed")
  expect user.state.circle == entered
}

test "a stray character doesn't pick another poem" {
  var user = Desk.on_page(:picks, two_anns_and_ben())
  expect user.press("1 2o1,2o1O2o７o").contains("4 entries failed")
  expect user.state.circle == two_anns_and_ben()
  expect user.press("3o 7o, 12 s").contains("Ann Ito:  ○ 3 7 (2 left)  ★ 12")
  expect user.press("1O").contains(`"1O"`)
  screen = user.press("{backspace}0o")
  expect screen.contains("Ann Ito:  ○ 3 7 10 (1 left)") and screen.contains("4 entries failed")
}

test "a key that does nothing spoils an entry, but doesn't begin one" {
  key = each(home, shift_right, ctrl_j, ctrl_u)
  var user = Desk(ann_ben_and_cho())
  screen = user.press("1{key}2o")
  expect screen.contains("1 entry failed") and screen.contains(`"1?2o"`)
  expect user.state.circle == ann_ben_and_cho()
  expect user.press("{key}3o").contains("Ann Ito:  ○ 3 (") and user.state.failed_entries.size == 1
}

test "a failed entry outlasts undo, its reader and the poems' numbers" {
  var user = Desk.on_page(:picks, with_picks(["..", ".."]))
  user.press("1o9ou{back_tab}{back_tab}x\try")
  expect user.state.circle.members.size == 1 and not user.state.circle.is_shuffled
  expect user.press("\t\t").contains("1 entry failed")
  expect user.press(back_tab).contains(`Ann's "9o"`)
  expect not user.press("d").contains("failed")
}

test "the table follows the cursor down and across" {
  var user = Desk.on_page(:picks, with_picks(List.filled(30, ".....")), (40, 14))
  expect not user.press("").contains("Eli")
  screen = user.press("{right}{right}{right}{right}27s")
  expect screen.contains("27 poem 27") and screen.contains("Eli") and not screen.contains("Ann")
  expect ui.highlighted_text(user.frame()).contains("★")
}

fn heading(screen: Str) -> Text {
  line = screen.lines().first_where(line => line.contains("Pts")) else panic("there's a table")
  (line.cut_text("Pts").1 else "").words().list().join(" ")
}

test "the heading cuts a long name short, and points to the readers that don't fit" {
  var circle = with_picks(List.filled(12, "."))
  circle.rename_member(0, "Bartholomew")
  for number in 2..=10 { circle.add_member("M{number}") }
  var user = Desk(circle)
  expect heading(user.press("")) == "Bartho… M2 M3 M4 M5 M6 M7 ›"
  expect user.press("").contains("Bartholomew:  ○")
  expect heading(user.press(right.repeat(9))) == "‹ M4 M5 M6 M7 M8 M9 M10"
}

test "there's no table until there are numbers and readers" {
  var circle = Meeting.new()
  circle.add_poem("frog")
  var early = Desk.on_page(:picks, circle)
  expect early.press("o").contains("Shuffle the poems first")

  circle.shuffle(1)
  var alone = Desk.on_page(:picks, circle)
  expect alone.press("o").contains("Add the readers first")
}
