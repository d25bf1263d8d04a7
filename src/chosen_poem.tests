import extra/term_ui as ui
import ./desk { Desk, back_tab, backspace, ctrl_h, down, escape, paste }
import ./samples { ann_ben_and_cho, with_picks }

test "Backspace takes back one digit of a poem's number" {
  (keys, poem) = each(("12{backspace}3o", 12), ("19{backspace}2o", 11), ("12{backspace}o", 0))
  var user = Desk.on_page(:picks, with_picks(List.filled(15, ".")))
  user.press(keys)
  expect user.state.circle.members[0].picks.keys() == [poem]
}

test "Ctrl-H takes back a character" {
  var user = Desk(ann_ben_and_cho())
  expect user.press("1{ctrl_h}2o").contains("Ann Ito:  ○ 2 (")
    and user.state.failed_entries.is_empty()
}

test "however a number is typed and corrected, the pick goes to that poem or to none" {
  var user = Desk.on_page(:picks, with_picks(List.filled(15, "."))), number = ""
  for _ in 0..4 {
    key = each("0", "1", "9", backspace)
    user.press(key)
    if key == backspace { _ = number.pop() } else { number.add(key) }
  }

  meant = number.to_int() else return
  user.press("o")
  picked = user.state.circle.members[0].picks.keys().map(poem => poem + 1)
  expect picked == [meant].filter(each => 1 <= each <= 15)
}

test "after a wrong number, no poem is chosen until one is typed or moved to" {
  var user = Desk(ann_ben_and_cho())
  user.press("1ocFine.\r")
  before = copy user.state.circle
  screen = user.press("13ox")
  expect user.state.circle == before and screen.contains("2 entries failed")
  for keys in ["c", "13c", "99oo"] {
    expect user.press(keys).contains("No poem is chosen") and user.state.question is none
    expect user.state.circle == before and not ui.highlighted_text(user.frame()).contains("○")
  }

  expect user.press("2o{down}o").contains("Ann Ito:  ○ 1 2 3 (")
  expect user.press("d").contains(`Ann Ito's "x"`)
    and user.press("").contains("No poem was chosen.")
}

test "however a wrong number is left, it doesn't choose the poem that the cursor passed" {
  var user = Desk(ann_ben_and_cho())
  user.press("1o13")
  user.press(
    each(
      escape,
      "{backspace}{backspace}",
      "d",
      "o ",
      "\t{back_tab}",
      "o5o13ou",
      "{paste("From Ben\n2o")}5{escape}u",
    )
  )
  user.press("x")
  expect user.state.circle.entered_pick(0, 0) == :ordinary
  expect user.state.failed_entries.last() is some(:pick(_, _, :no_poem_chosen))
}

test "a number that's corrected, or undone, still chooses its poem" {
  var user = Desk(ann_ben_and_cho())
  expect user.press(each("29{backspace}o", "29{backspace}so", "13o2suo", "2{escape}o"))
    .contains("Ann Ito:  ○ 2 (")
}
