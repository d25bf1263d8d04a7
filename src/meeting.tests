fn with_poems(texts: [Str]) -> Meeting {
  var circle = Meeting.new()
  for text in texts { circle.add_poem(text) }
  circle
}

test "a name is trimmed, and has to differ from the others" {
  var circle = Meeting.new()
  circle.add_member("\u{3000}Ann ")
  circle.add_member("Ben")
  expect circle.add_member("ANN") fails :name_taken
  expect circle.rename_member(1, "ann") fails :name_taken
  circle.rename_member(1, "BEN")
  expect circle.members.map(member => "{member.name}") == ["Ann", "BEN"]
}

test "a name, a title or a poem is one line that isn't blank" {
  var circle = with_poems(["frog"])
  typed = each("", "  ", "\u{3000}", "a\nb", "\x1b[2J")
  expect circle.add_member(typed) fails :not_a_line
  expect circle.set_title(typed) fails :not_a_line
  expect circle.add_poem(typed) fails :not_a_line
  expect circle.correct_poem(0, typed) fails :not_a_line
  expect circle == with_poems(["frog"])
}

test "after the shuffle a poem can be corrected, but none can come or go" {
  var circle = with_poems(["forg"])
  circle.shuffle(1)
  expect circle.add_poem("moon") fails :already_shuffled
  expect circle.remove_poem(0) fails :already_shuffled
  expect circle.shuffle(2) fails :already_shuffled
  circle.correct_poem(0, "frog")

  circle.reopen()
  circle.add_poem("moon")
  expect circle == with_poems(["frog", "moon"])
}

test "there has to be a poem to shuffle" {
  var circle = Meeting.new()
  expect circle.shuffle(1) fails :no_poems
}

test "a poem's number says nothing about when it was handed in" {
  var orders = Map<Text, Int>()
  for seed in 0..600 {
    var circle = with_poems(["a", "b", "c"])
    circle.shuffle(seed)
    orders.increment(circle.poems.map(poem => "{poem.text}").join(""))
  }

  expect orders.size == 6 and orders.all((_, count) => 70 <= count <= 130)
}
