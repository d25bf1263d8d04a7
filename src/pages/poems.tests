import clock { FakeRandom }
import ../desk { Desk, ctrl_u, escape, up }
import ../meeting { Meeting }
import ../samples { two_anns_and_ben, with_picks }

test "poems are typed one after another, and then corrected or removed" {
  var user = Desk(Meeting.new())
  expect user.press("\tafrog\rmoo\rsnow\r\r").contains("Poems (3)")
  user.press("x{up}x")
  user.press("en\r")
  expect user.poems() == ["moon"]
}

test "poems get their numbers from the shuffle" {
  var user = Desk(Meeting.new())
  expect user.press("\ts").contains("There are no poems to shuffle.")
  expect user.press("afrog\r\r").contains("· frog")
  expect user.press("s").contains("1. frog")
  expect user.press("xa").contains("1. frog") and user.state.question is none
}

// With a fixed seed, anyone who saw the poems being handed in could work out their numbers.
test "the same poems, typed in the same order, can get any numbers" {
  var orders = Set<Text>()
  with Random = FakeRandom.new() {
    for _ in 0..60 {
      var user = Desk(Meeting.new())
      user.press("\taa\rb\rc\r\rs")
      orders.add(user.poems().join(""))
    }
  }

  expect orders.size == 6
}

test "a poem that's typed twice is refused" {
  var user = Desk.on_page(:poems, two_anns_and_ben())
  user.press("ryaold pond / a frog / splash\r")
  expect user.press("Old pond/a frog/splash\r").contains("Another poem has those words")
  expect user.press("{ctrl_u}old pond / a frog / plop\r\r").contains("Poems (14)")

  user.press("{up}e{ctrl_u}Old pond / a frog / splash\r")
  expect user.state.circle.poems[12].text == "Old pond / a frog / splash"
  expect user.press("e{ctrl_u}old pond/a frog/plop\r").contains("Another poem has those words")
}

test "reopening asks first, and is refused once there are picks" {
  var user = Desk.on_page(:poems, with_picks(["."]))
  expect user.press("r{escape}").contains("1. poem 1")
  expect user.press("ry").contains("· poem 1")

  user = Desk.on_page(:poems, with_picks(["o"]))
  expect user.press("ry").contains("Picks have been entered") and user.state.circle.is_shuffled
}
