import ./samples { with_picks }

fn with_poems(texts: [Str]) -> Meeting {
  var circle = Meeting.new()
  for text in texts { circle.add_poem(text) }
  circle
}

test "a name is trimmed, and has to differ from the others" {
  var circle = Meeting.new()
  circle.add_member("\u{3000}Ann ")
  circle.add_member("Ben")
  expect circle.add_member("ANN") fails :name_taken
  expect circle.rename_member(1, "ann") fails :name_taken
  circle.rename_member(1, "BEN")
  expect circle.members.map(member => "{member.name}") == ["Ann", "BEN"]
}

const gaps = ["", " ", "  ", "\u{a0}", "\u{3000}"]

test "capitals and spaces make no difference to twins, and anything else does" {
  respelled = "{each("É", "é", "e\u{301}")}{each(gaps)}t{each(gaps)}/{each(gaps)}句"
  expect twin_key(respelled) == twin_key("é T/句")
  for other in ["e T/句", "é T句", "é T/句.", "T é/句"] {
    expect twin_key(respelled) != twin_key(other)
  }
}

test "a name, a title or a poem is one line that isn't blank" {
  var circle = with_poems(["frog"])
  typed = each("", "  ", "\u{3000}", "a\nb", "\x1b[2J")
  expect circle.add_member(typed) fails :not_a_line
  expect circle.set_title(typed) fails :not_a_line
  expect circle.add_poem(typed) fails :not_a_line
  expect circle.correct_poem(0, typed) fails :not_a_line
  expect circle == with_poems(["frog"])
}

test "after the shuffle a poem can be corrected, but none can come or go" {
  var circle = with_poems(["forg"])
  circle.shuffle(1)
  expect circle.add_poem("moon") fails :already_shuffled
  expect circle.remove_poem(0) fails :already_shuffled
  expect circle.shuffle(2) fails :already_shuffled
  circle.correct_poem(0, "frog")

  circle.reopen()
  circle.add_poem("moon")
  expect circle == with_poems(["frog", "moon"])
}

test "there has to be a poem to shuffle" {
  var circle = Meeting.new()
  expect circle.shuffle(1) fails :no_poems
}

test "a poem's number says nothing about when it was handed in" {
  var orders = Map<Text, Int>()
  for seed in 0..600 {
    var circle = with_poems(["a", "b", "c"])
    circle.shuffle(seed)
    orders.increment(circle.poems.map(poem => "{poem.text}").join(""))
  }

  expect orders.size == 6 and orders.all((_, count) => 70 <= count <= 130)
}

test "ordinary and special picks have separate allowances" {
  var circle = with_picks(["o.", "o.", "o.", "o.", "..", ".."])
  expect circle.set_pick(4, 0, :ordinary) fails :none_left
  circle.set_pick(4, 0, :special)
  expect circle.set_pick(5, 0, :special) fails :none_left
  expect circle.set_pick(0, 0, :special) fails :none_left
  circle.set_pick(5, 1, :special)
  expect circle == with_picks(["o.", "o.", "o.", "o.", "s.", ".s"])
}

test "a pick that's changed or cleared goes back to its reader" {
  var circle = with_picks(["s", "."])
  circle.set_pick(0, 0, :special)
  circle.set_pick(0, 0, :ordinary)
  expect circle.picks_left(0, :special) == 1 and circle.picks_left(0, :ordinary) == 3
  circle.set_pick(0, 0, none)
  expect circle.picks_left(0, :ordinary) == 4
}

test "an allowance can't go below what someone has used" {
  var circle = with_picks(["o.", "oo"])
  expect circle.set_allowance(:ordinary, 1) fails :allowance_in_use
  circle.set_allowance(:ordinary, 2)
  circle.set_allowance(:special, 0)
  expect circle.allowance == Allowance { ordinary: 2, special: 0 }
}

test "a reader has picks left only while there's a poem to spend one on" {
  var circle = with_picks(["ooo", "so.", "..."])
  circle.set_allowance(:ordinary, 2)
  circle.set_pick(2, 0, :ordinary)
  expect circle.readers_with_picks_left().map(member => "{member.name}") == ["Ben", "Cho"]
  expect with_picks(["o", "s"]).readers_with_picks_left().is_empty()
}

test "picks wait for the shuffle, and then hold the numbers and their readers in place" {
  var circle = with_picks([".o"])
  expect circle.reopen() fails :picks_entered
  expect circle.remove_member(1) fails :member_has_picks
  circle.remove_member(0)
  expect circle.members[0].name == "Ben" and circle.entered_pick(0, 0) == :ordinary

  circle.set_pick(0, 0, none)
  circle.reopen()
  expect circle.set_pick(0, 0, :ordinary) fails :not_shuffled
}

test "a remark that isn't one line of text is refused" {
  var circle = with_picks(["o."])
  expect circle.set_remark(0, 0, each("a\nb", "a\u{2028}b", "\x1b[2J")) fails :not_a_line
  expect circle.set_remark(0, 1, "Fine.") fails :no_pick
  expect circle == with_picks(["o."])
}

test "a pick for one's own poem counts until that poem's reveal" {
  var circle = with_picks(["soo", "oo."])
  expect circle.points(0) == 4 and circle.points(1) == 2

  circle.reveal_author(0, :member(0))
  expect circle.points(0) == 2 and circle.own_pick(0) == :special
  expect circle.counted_pick(0, 0) is none and circle.counted_pick(0, 1) == :ordinary
  expect circle.points(1) == 2 and circle.counted_pick(1, 0) == :ordinary

  // The removed pick can't be spent again.
  expect circle.set_pick(1, 0, :special) fails :none_left
}

test "a reveal removes nothing if the author didn't pick the poem" {
  var circle = with_picks(["so."])
  circle.reveal_author(0, each(Author.member(2), Author.unclaimed))
  expect circle.points(0) == 3 and circle.own_pick(0) is none
}

test "a revealed poem is closed, until the reveal is taken back" {
  var circle = with_picks(["so."])
  circle.reveal_author(0, :member(0))
  expect circle.set_pick(0, 2, :ordinary) fails :already_revealed
  expect circle.reveal_author(0, :member(1)) fails :already_revealed
  expect circle.remove_member(2) fails :reveals_begun
  expect circle.reopen() fails :reveals_begun

  circle.take_back_reveal(0)
  expect circle == with_picks(["so."])
}

test "no author can be entered before the shuffle" {
  var circle = with_poems(["frog"])
  expect circle.reveal_author(0, :unclaimed) fails :not_shuffled
}

fn sheet_with(picks: [(Size, Pick)]) -> PickSheet { PickSheet { picks: Map.of_pairs(picks) } }

test "a sheet replaces a reader's picks and remarks, with the whole allowance to spend" {
  var circle = with_picks(["so", "o.", ".."])
  circle.set_remark(1, 0, "Fine.")
  expect circle.replace_sheet(0, sheet_with([(1, :special), (2, :special)])) fails :none_left
  circle.replace_sheet(0, sheet_with([(1, :ordinary), (2, :special)]))
  expect circle == with_picks([".o", "o.", "s."])
}

test "a sheet has to keep the picks on revealed poems, whoever wrote them" {
  var circle = with_picks(["o.", ".."])
  circle.reveal_author(0, each(Author.member(0), :member(1), :unclaimed))
  expect circle.replace_sheet(0, sheet_with([(1, :ordinary)])) fails :already_revealed
  expect circle.replace_sheet(0, sheet_with([(0, :special)])) fails :already_revealed
  expect circle.replace_sheet(1, sheet_with([(0, :ordinary)])) fails :already_revealed
  circle.replace_sheet(0, sheet_with([(0, :ordinary), (1, :special)]))
  expect circle.entered_pick(1, 0) == :special
}

// Returns who each poem would go to if nobody spoke up for it.
fn claimed_authors(circle: Meeting) -> List<Text> {
  var revealed = copy circle
  for poem in 0..circle.poems.size { revealed.reveal_author(poem, :unclaimed) }
  revealed.poems.filter_map(poem => Text(circle.author_name(try poem.author)))
}

test "a poem that nobody speaks up for goes to the one member who has claimed it" {
  var circle = with_picks(["so.", "...", "..."])
  circle.replace_claims(0, Set.of([0, 1]))
  circle.replace_claims(2, Set.of([1]))
  expect claimed_authors(circle) == ["Ann", "(unclaimed)", "(unclaimed)"]
  expect circle.points(0) == 3
  circle.reveal_author(0, :unclaimed)
  expect circle.points(0) == 1 and circle.own_pick(0) == :special
}

test "a member's claims follow them when another is removed, and go when they are" {
  var circle = with_picks(["...", "...", "..."])
  for member in [2, 0, 1] { circle.replace_claims(member, Set.of([Size(member)])) }
  removed = each(0..3)
  circle.remove_member(removed)
  circle.add_member("Dee")
  var expected: List<Text> = ["Ann", "Ben", "Cho"]
  expected[removed] = "(unclaimed)"
  expect claimed_authors(circle) == expected
}

test "reopening the list forgets the claims, and there can be none until it's shuffled" {
  var circle = with_picks(["."])
  circle.replace_claims(0, Set.of([0]))
  circle.reopen()
  expect circle.replace_claims(0, Set.of([0])) fails :not_shuffled
  circle.shuffle(2)
  expect claimed_authors(circle) == ["(unclaimed)"]
}
