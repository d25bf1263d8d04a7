import json
import ../desk { Desk, backspace, down, escape, up }
import ../samples { two_anns_and_ben, with_picks }

test "a reveal names the author, removes their pick, and leads to the next poem" {
  var user = Desk.on_page(:discussion, with_picks(["oso", "o.."]))
  expect user.press("sr").contains("2 admirers haven't had a turn yet.")

  screen = user.press("b\r")
  expect screen.contains("— Ben") and screen.contains("No. 1, 2 points")
  expect screen.contains("Picked by Ann, Cho") and screen.contains("own special pick is removed")
  expect user.press("n").contains("No. 2, 1 point")
}

test "a reveal doesn't guess between members" {
  var user = Desk.on_page(:discussion, two_anns_and_ben())
  for keys in ["r\r", "Ann\r"] {
    screen = user.press(keys)
    expect user.state.circle == two_anns_and_ben() and user.state.question is some(:author)
    expect screen.contains("Type more letters, or choose a name with the arrows.")
    expect not ui.highlighted_text(user.frame()).contains("Ann")
  }

  expect user.press("{down}{down}\r").contains("— Ann Lee")
  expect user.press("brIto\r").contains("— Ann Ito")
}

test "a choice by the arrows goes when the typed name changes" {
  var user = Desk.on_page(:discussion, two_anns_and_ben())
  user.press("r{down}")
  expect ui.highlighted_text(user.frame()).contains("Ann Ito")
  expect user.press(each("Ann\r", "I{backspace}\r")).contains("Type more letters")
}

test "the wrong name can be taken back" {
  var user = Desk.on_page(:discussion, with_picks(["s."]))
  expect user.press("r{down}\r").contains("— Ann")
  expect user.press("b").contains("— ?") and user.state.circle == with_picks(["s."])
  expect user.press("r{down}{down}{down}\r").contains("— (unclaimed)")
  expect user.press("br{up}{up}\r").contains("— Ben")
}

test "a whole name is preferred to a longer one that contains it" {
  var circle = with_picks(["..."])
  for id, name in ["Joanne", "Anna", "Ann"] { circle.rename_member(id, name) }
  expect matching_authors(circle, "ann") == [:member(2), :member(1), :member(0)]
}

test "nothing is revealed by a name that nobody has, or by Esc" {
  var user = Desk.on_page(:discussion, with_picks(["s."]))
  expect user.press("rzed\r").contains("Nobody has that name.")
  user.press(escape)
  expect user.state.question is none and user.state.circle == with_picks(["s."])
}

test "a first name or a surname credits the member who has it" {
  var circle = with_picks(["oooo"])
  for id, name in ["Anna Smith", "Kathleen Roy", "Ann Ito", "Bruce Lee"] {
    circle.rename_member(id, name)
  }

  (typed, author) = each(("Ann", "Ann Ito"), ("Lee", "Bruce Lee"))
  var user = Desk.on_page(:discussion, circle)
  expect user.press("r{typed}\r").contains("— {author}")
}

test "an absent author's name isn't found inside the word unclaimed" {
  var user = Desk.on_page(:discussion, with_picks(["s."]))
  expect user.press("r{each("Ed", "Ai")}\r").contains("Nobody has that name.")
  expect user.state.circle == with_picks(["s."])
}

// Each of these is inside another, or inside "unclaimed".
table Word | spelling: Str {
  ann      | "Ann"
  anna     | "Anna"
  joanne   | "Joanne"
  lee      | "Lee"
  kathleen | "Kathleen"
  ed       | "Ed"
  ai       | "Ai"
}

table Gap    | spelling: Str {
  space      | " "
  wide_space | "\u{3000}"
  hyphen     | "-"
  comma      | ", "
}

test "whoever is called what was typed comes before anyone whose name only contains it" (
  roster: List<(Word, Word?)>,
  gap: Gap,
) {
  var circle = Meeting.new(), words_of = List<List<Word>>()
  for (first, second) in roster {
    words: List<Word> = if second is some(surname) { [first, surname] } else { [first] }
    circle.add_member(words.map(word => word.spelling).join(gap.spelling)) catch :name_taken {
      continue
    }

    words_of.push(words)
  }

  for id, member in circle.members {
    expect matching_authors(circle, member.name)[0] == :member(id)
  }

  for typed in Word.all {
    offered = matching_authors(circle, typed.spelling)
    called = List.filled_by(words_of.size, id => Size(id)).filter(id => words_of[id].has(typed))
    expect called.all(id => offered.first_items(called.size).has(:member(id)))
    expect not offered.has(:unclaimed)
  }
}

// Returns the meeting's one author after typing this and Enter.
fn revealed_by(roster: [Text], typed: Str) -> Author? {
  var circle = Meeting.new()
  for name in roster { circle.add_member(name) }
  circle.add_poem("frog")
  circle.shuffle(1)
  var user = Desk.on_page(:discussion, circle)
  user.press("r{typed}\r")
  user.state.circle.poems[0].author
}

// These have "Ann" as the whole name, as a word, at the beginning and inside.
const names: List<Text> = [
  "Ann", "Ann Ito", "Ann Lee", "Mary Ann", "Anna", "Annie Lee", "Joanne", "Hannah",
]

test "who is credited never depends on the order of the members" {
  first = each(0..names.size)
  second = each(0..names.size)
  if first >= second { return }
  for typed in ["", " ", "Ann", "an", "Lee", "e"] {
    swapped = revealed_by([names[second], names[first]], typed)
    expected: Author? = if swapped is some(:member(id)) { :member(1 - id) } else { swapped }
    expect revealed_by([names[first], names[second]], typed) == expected
  }
}

test "a name is credited only if it's closer than the other" {
  closest_first = ["Ann", each("Ann Ito", "Mary Ann"), "Anna", "Joanne"]
  for place in 1..closest_first.size {
    expect revealed_by([closest_first[place], closest_first[place - 1]], "Ann") == :member(1)
  }

  for (one, other) in [("Ann Ito", "Mary Ann"), ("Anna", "Annie Lee"), ("Joanne", "Hannah")] {
    expect revealed_by([one, other], "Ann") is none
  }

  expect revealed_by(["Ann"], each("", " ")) is none
}

test "a poem is left unclaimed by typing the beginning of that word" {
  typed = each("u", "Uncl", "unclaimed", "(unclaimed)")
  expect matching_authors(with_picks([".."]), typed) == [:unclaimed]
}

test "a name is found whatever its spaces, and un may be Una or unclaimed" {
  var circle = with_picks(["....."])
  for id, name in ["Ann\u{a0}Ito", "Joann Ito", "山田 太郎", "Una", "Ben"] {
    circle.rename_member(id, name)
  }

  circle.replace_claims(4, Set.of([0]))
  outcomes: List<(Text, Author?)> = [
    ("Ann Ito", :member(0)),
    ("annito", :member(0)),
    ("山田太郎", :member(2)),
    ("山田\u{3000}太郎", :member(2)),
    ("un", none),
    ("una", :member(3)),
    ("unc", :member(4)),
    ("(", :member(4)),
  ]

  for (typed, author) in outcomes {
    var user = Desk.on_page(:discussion, circle)
    user.press("r{typed}\r")
    expect user.state.circle.poems[0].author == author
  }
}

const syllables = ["ann", "Jo", "Ito", "un", "a", "山田"]
const gaps = ["", " ", "  ", "\u{a0}", "\u{3000}", " \u{2009}"]

// Each part is a syllable and the gap after it.
type Name = List<(u8, u8)> where 1 <= it.size <= 3
type Roster = List<Name> where 1 <= it.size <= 5

fn spelled(name: Name) -> Text {
  name.map(((part, gap)) => "{syllables[part % syllables.size]}{gaps[gap % gaps.size]}").join("")
}

fn with_plain_spaces(name: Name) -> Text {
  spelled(name.map(((part, gap)) => (part, u8(min(gap % gaps.size, 1)))))
}

fn without_twins(roster: Roster) -> List<Name> {
  var circle = Meeting.new(), kept = List<Name>()
  for name in roster {
    circle.add_member(spelled(name)) catch :name_taken { continue }
    kept.push(name)
  }

  kept
}

test "a whole name credits its member, however it's spaced" (roster: Roster, spacing: [u8; 3]) {
  members = without_twins(roster)
  for id, name in members {
    typed = spelled(List.filled_by(name.size, at => (name[at].0, spacing[at]))).upper_ascii()
    expect revealed_by(members.map(each => spelled(each)), typed) == :member(id)
  }
}

test "who is credited by part of a name never depends on the kind or number of spaces" (
  roster: Roster,
) {
  members = without_twins(roster)
  for name in members {
    part = with_plain_spaces(name).trim().char_list()
    typed = part[1..].map(char => "{char}").join("")
    plain = revealed_by(members.map(each => with_plain_spaces(each)), typed)
    for gap in [" ", "\u{3000} "] {
      expect revealed_by(members.map(each => spelled(each)), typed.replace(" ", gap)) == plain
    }
  }
}

test "the beginning of unclaimed counts as it would for a member of that name" {
  other = Text(each("Una", "Un", "Un Kim", "Jun", "Uncle Al", "Unclaimed Poet", "Ben"))
  typed = "unclaimed".first_bytes(each(1..=9))

  // With v for u, the real (unclaimed) is out of the way.
  as_member =
    revealed_by([other.lower_ascii().replace("u", "v"), "vnclaimed"], typed.replace("u", "v"))
  expected: Author? = if as_member == :member(1) { :unclaimed } else { as_member }
  expect revealed_by([other], typed) == expected
  expect revealed_by([other], each("unclaimed", "(Unclaimed)")) == :unclaimed
}

test "a whole name that fits two credits neither" {
  twins = json.decode_saved<Meeting>(
    `{"members":[{"name":"Ann Lee"},{"name":"AnnLee"},{"name":"Unclaimed"}],"poems":[{"text":"a"}],"is_shuffled":true}`
  )
  var user = Desk.on_page(:discussion, twins)
  expect user.press("r{each("Ann Lee", "annlee", "unclaimed")}\r").contains("Type more letters")
}
