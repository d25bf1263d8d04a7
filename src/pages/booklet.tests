import ../agenda
import ../desk { Desk, end, paste }
import ../papers
import ../samples { ann_ben_and_cho, with_picks }

test "the booklet waits for a reveal" {
  var user = Desk.on_page(:booklet, with_picks(["o"]))
  expect user.press("w").contains("No author has been revealed yet.")
  expect user.state.paper_to_write is none
}

test "the booklet can be read to its end" {
  var circle = with_picks(List.filled(9, "."))
  for poem in 0..9 { circle.reveal_author(poem, :member(0)) }
  var user = Desk.on_page(:booklet, circle)
  expect user.press("").contains("poem 1") and not user.press("").contains("poem 9")
  expect user.press(end).contains("poem 9")
}

test "poems that tie once their authors' picks are gone keep the order of the discussion" {
  var user = Desk(ann_ben_and_cho())
  user.press(paste("From Ann Ito\n2o 5o 9s\nFrom Ben\n2o 5o 7s\nFrom Cho\n5o 9o"))
  expect agenda.order(user.state.circle)[..4].map(poem => poem + 1) == [9, 5, 7, 2]
  user.press("\trCho\rnrBen\rnrCho\rnrCho\r")
  booklet = papers.booklet(user.state.circle)
  expect booklet.lines().filter(line => line.starts_with("No. "))
    == ["No. 9, 2 points", "No. 5, 2 points", "No. 7, 2 points", "No. 2, 2 points"]
  expect booklet.ends_with("\n8 poems are still to be revealed.\n")
}
