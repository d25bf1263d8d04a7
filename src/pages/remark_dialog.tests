import ../desk { Desk, ctrl_u, escape, paste }
import ../samples { ann_ben_and_cho, with_picks }

fn remarks(user: Desk) -> List<(Size, Text)> {
  user.state.circle.members[0].remarks.map((poem, remark) => (poem, Text(remark)))
}

test "c gives a pick a remark, changes it and removes it, and each can be undone" {
  var user = Desk(ann_ben_and_cho())
  expect user.press("4oc").contains("Remark on No. 4 by Ann Ito")
  user.press(" So quiet, 5o \r")
  expect remarks(user) == [(3, "So quiet, 5o")] and user.state.entry == ""
  expect user.press("c").contains("So quiet, 5o")
  user.press("!\rcdropped{escape}")
  expect remarks(user) == [(3, "So quiet, 5o!")]
  user.press("c{ctrl_u}{each("", "  ", "\u{3000}")}\r")
  expect remarks(user) == [] and user.state.question is none

  user.press("uu")
  expect remarks(user) == [(3, "So quiet, 5o")]
}

test "a remark stays if its pick changes kind, and goes if it's cleared" {
  long = "word ".repeat(299) + "last."
  var user = Desk(ann_ben_and_cho())
  user.press("4oc{paste(long)}\r4s")
  expect remarks(user) == [(3, long)] and user.state.circle.entered_pick(3, 0) == :special
  expect user.press("4xc").contains("Ann Ito has no pick on No. 4.") and user.state.question is none
  user.press("4o")
  expect remarks(user) == []
  user.press("uu")
  expect remarks(user) == [(3, long)]
}

test "a remark can be edited after the reveal, even the author's own" {
  var circle = with_picks(["oo"])
  circle.reveal_author(0, :member(each(0, 1)))
  var user = Desk.on_page(:picks, circle)
  user.press("cFine.\r")
  expect remarks(user) == [(0, "Fine.")]
}
