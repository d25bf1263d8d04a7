import ../desk { Desk }
import ../samples { with_picks }

const end_key = "\x1b[F"

test "the booklet waits for a reveal" {
  var user = Desk.on_page(:booklet, with_picks(["o"]))
  expect user.press("w").contains("No author has been revealed yet.")
  expect user.state.paper_to_write is none
}

test "the booklet can be read to its end" {
  var circle = with_picks(List.filled(9, "."))
  for poem in 0..9 { circle.reveal_author(poem, :member(0)) }
  var user = Desk.on_page(:booklet, circle)
  expect user.press("").contains("poem 1") and not user.press("").contains("poem 9")
  expect user.press(end_key).contains("poem 9")
}
