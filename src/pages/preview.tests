import ../app { Page }
import ../desk { Desk, escape, page_down, paste }
import ../meeting { Meeting }

test "pasted names are added in order, all or none, as one change" {
  var user = Desk(Meeting.new())
  screen = user.press(paste("Ann Ito⏎ Ben⏎⏎Cho⏎".replace("⏎", each("\n", "\r", "\r\n"))))
  expect screen.contains("3 names") and screen.contains("· Ben") and user.names() == []
  user.press("l\r")
  expect user.names() == ["Ann Ito", "Ben", "Cho"] and user.state.question is none

  refused = user.press("{paste("Dev\nannito")}\r")
  expect refused.contains(`"annito" is refused`) and refused.contains("Another member has")
  expect user.names() == ["Ann Ito", "Ben", "Cho"]
  user.press("{escape}u")
  expect user.state.circle == Meeting.new()
}

test "pasted poems are split at blank lines, or with l at every line" {
  var user = Desk.on_page(:poems, Meeting.new())
  screen = user.press(paste("old pond\na frog\nsplash\n\n\nfirst snow\non the gate\n"))
  expect screen.contains("2 poems") and screen.contains("· first snow / on the gate")
  expect user.press("l").contains("5 poems") and user.press("l").contains("2 poems")
  user.press("\r")
  expect user.poems() == ["old pond / a frog / splash", "first snow / on the gate"]

  user.press("{paste("古池や蛙飛び込む水の音\n柿くへば鐘が鳴るなり法隆寺")}l\r")
  expect user.poems()[2..] == ["古池や蛙飛び込む水の音", "柿くへば鐘が鳴るなり法隆寺"]

  twice = user.press("{paste("dusk\n\nDusk")}\r")
  expect twice.contains(`"Dusk" is refused`) and twice.contains("Poems (4)")
  late = user.press("{escape}s{paste("dusk")}\r")
  expect late.contains(`"dusk" is refused`) and late.contains("already shuffled")
  expect user.poems().size == 4
}

test "Esc drops a paste, and a blank one adds nothing" {
  var user = Desk.on_page(each(Page.members, Page.poems), Meeting.new())
  user.press(each("{paste("quit\nu")}{escape}", "{paste(" \n")}\r"))
  expect user.state.circle == Meeting.new() and user.state.question is none
  expect user.press("u").contains("nothing to undo") and not user.session.has_quit()
}

test "a paste is ignored while a preview is open" {
  var user = Desk(Meeting.new())
  user.press("{paste("Ann\nBen")}{paste("Cho")}\r")
  expect user.names() == ["Ann", "Ben"]
}

test "a paste into a dialog is still one line" {
  var user = Desk(Meeting.new())
  user.press("a{paste("Ann\nIto")}\r")
  expect user.names() == ["Ann Ito"]
}

test "a long preview scrolls, and hides neither a warning nor why it's refused" {
  var user = Desk.on_page(:poems, Meeting.new())
  user.state.save_problem = "the disk is full"
  user.state.note_file(:sheet, :unreadable)
  long = "frog ".repeat(100)
  verses = List.filled_by(30, id => "verse {id}") + [long, long.upper_ascii(), "last"]
  screen = user.press("{paste(verses.join("\n\n"))}\r")
  for words in ["33 poems", `"FROG FROG`, "Another poem", "NOT SAVED", "sheet.txt is out of date"] {
    expect screen.contains(words)
  }

  expect user.press(page_down.repeat(9)).contains("· last")
}

const samples = ["Ann", "a nn", "Ben", "句", "a\tb"]

test "a paste does what typing its lines would, unless one of them is refused" {
  kind = each(Addition.all)
  texts = [each(samples), each(samples), each(samples)]
  var typed = Meeting.new(), first_refused: Str? = none
  for text in texts {
    {
      if kind is :names { typed.add_member(text) } else { typed.add_poem(text) }
    } catch _ {
      first_refused = first_refused else text
    }
  }

  var user = Desk.on_page(if kind is :names { :members } else { :poems }, Meeting.new())
  user.press("{paste(texts.join("\n\n"))}\r")
  if first_refused is some(text) {
    expect user.state.notice is some(:problem(why)) and why.contains("\"{text}\"")
  } else {
    expect user.state.circle == typed
    user.press("u")
  }

  expect user.state.circle == Meeting.new()
}

test "l changes what a scrolled preview shows" {
  var user = Desk.on_page(:poems, Meeting.new())
  user.press("{paste(List.filled_by(30, id => "v{id}").join("\n"))}l{page_down.repeat(9)}")
  expect user.press("l").contains("v28 / v29")
}
