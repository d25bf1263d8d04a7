const breaks = ["\n", "\r", "\r\n", "\x0b", "\x0c", "\u{85}", "\u{2028}", "\u{2029}"]

test "any kind of line break counts once, and spaces at a line's ends are ignored" {
  paste = "⏎ old  pond\t⏎a frog\u{3000}⏎ \u{a0}⏎⏎snow⏎".replace("⏎", each(breaks))
  expect lines(paste) == ["", "old  pond", "a frog", "", "", "snow", ""]
  expect lines_of_text(paste) == ["old  pond", "a frog", "snow"]
  expect poems(paste) == ["old  pond / a frog", "snow"]
}

expect poems("a\r\nb\rc\n\r\nd") == ["a / b / c", "d"]
expect poems(" \n") == []

test "the poems have every line of text, in order" (paste: Text) {
  expect poems(paste).join(" / ") == lines_of_text(paste).join(" / ")
}
