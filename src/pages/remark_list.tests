import ../desk { Desk, down, escape, page_down }
import ../meeting { Meeting, Pick }
import ../samples { ann_ben_and_cho, with_picks }

// Cho's remark on No. 7 came before Ben's, and Ben is absent.
fn remarked() -> Meeting {
  var circle = ann_ben_and_cho()
  for (reader, kind) in [(0, Pick.ordinary), (2, :ordinary), (1, :special)] {
    circle.set_pick(6, reader, kind)
  }

  circle.set_remark(6, 2, "So quiet.")
  circle.set_remark(6, 1, "Heard, not seen.")
  circle.set_absence(1, true)
  circle
}

test "v lists the remarks by the list of members, and isn't a turn" {
  var user = Desk.on_page(:discussion, remarked())
  expect user.press("").contains("No. 7, 4 points, 2 remarks")
  (_, rest) = user.press("v").cut_text("Ben: Heard, not seen.")
  expect (rest else "").contains("Cho: So quiet.")
  user.press("sp\r{escape}")
  expect user.state.circle == remarked() and user.state.question is none
}

test "the author's own remark is left out just while the poem is revealed" {
  var user = Desk.on_page(:discussion, remarked())
  expect user.press("rBen\r").contains("No. 7, 2 points, 1 remark ")
  listed = user.press("v")
  expect listed.contains("Cho: So quiet.") and not listed.contains("Heard")
  expect user.press("{escape}b").contains("2 remarks")
  expect user.press("v").contains("Ben: Heard, not seen.")
}

test "a poem with no remarks has no count" {
  var user = Desk.on_page(:discussion, with_picks(["o"]))
  expect not user.press("").contains("remark")
  expect user.press("v").contains("This poem has no remarks.") and user.state.question is none
}

test "all of a remark of 1,500 characters can be read, and so can the next" {
  gap = each(" ", "-", "句")
  words = List.filled_by(300, id => "w{id.zero_pad(3)}")
  var circle = with_picks(["oo"])
  circle.set_remark(0, 0, words.join(gap) + ".")
  circle.set_remark(0, 1, "Short.")
  var user = Desk.on_page(:discussion, circle), seen = ""
  user.press("v")
  key = each(down, page_down)
  for _ in 0..40 {
    // This joins the dialog's rows, since a row may end inside a word.
    for line in user.press("").lines() {
      if line.split_text("│").get(2) is some(row) { seen.add(row.trim()) }
    }

    user.press(key)
  }

  expect words.all(word => seen.contains(word)) and seen.contains("Ben: Short.")
}
