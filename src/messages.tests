import json
import ./samples { ann_ben_and_cho }

fn sheets_in(paste: Str, circle: Meeting = ann_ben_and_cho()) -> List<(Size, PickSheet)> {
  read(paste, circle.members, circle.poems.size).map((reader, sent) => (reader, sent.sheet))
}

fn refusal_of(paste: Str, circle: Meeting = ann_ben_and_cho()) -> RefusedMessage? {
  _ = sheets_in(paste, circle) catch refused { return refused }
  none
}

fn in_bens_sheet(line: Size, take problem: MessageProblem) -> RefusedMessage {
  RefusedMessage { line, sender: "Ben", problem }
}

test "a message has a sheet for each sender" {
  [(2, cho), (0, ann)] = sheets_in(
    "From cho\n3o 7o, 012s,\n\n12s: Heard: 5o, not seen.\n3o\nFrom  ANNITO\n1s :From Ben"
  ) else panic("it has two sheets")
  expect cho.picks == Map.of_pairs([(2, Pick.ordinary), (6, :ordinary), (11, :special)])
  expect cho.remarks.keys() == [11] and cho.remarks[11] == "Heard: 5o, not seen."
  expect ann.picks.keys() == [0] and ann.remarks[0] == "From Ben"
}

test "a line of any other form is refused" {
  for text in [
    "3", "o", "3x", "3O", "3o7o", "3 o", "3oo", "-3o", "+3o", "７o", "3o.", "3o;7o", ",", "Thanks!",
    "3o 7o: Both fine.", "3o,: Fine.", ": Fine.", "From", "FromCho", "from Cho", "From: Cho",
  ] {
    expect refusal_of("From Ben\n1o\n{text}") == in_bens_sheet(2, :not_picks)
  }

  expect refusal_of("From Ben\n{each("3o:", "3o: a\tb")}") == in_bens_sheet(1, :not_a_remark)
}

test "each other problem is found at its line, and in its sheet" {
  huge = "9".repeat(30)
  refusals: List<(Text, Size, Line?, MessageProblem)> = [
    ("Hello\nFrom Ben\n3o", 0, none, :no_sender),
    ("\n3o\n4o", 1, none, :no_sender),
    ("From Cho\n1o\nFrom Ann\n2o", 2, none, :no_single_member),
    ("From Ben\n1o\nFrom Cho\n1o\nFrom b en\n2o", 4, "Ben", :second_sheet),
    ("From Ben\nFrom Cho\n1o", 0, "Ben", :no_picks),
    ("From Ben\n1o\nFrom Cho", 2, "Cho", :no_picks),
    ("From Ben\n13o", 1, "Ben", :no_such_poem("13")),
    ("From Ben\n1o 0s", 1, "Ben", :no_such_poem("0")),
    ("From Ben\n{huge}o: Big.", 1, "Ben", :no_such_poem(huge)),
    ("From Ben\n3o\n03s", 2, "Ben", :both_kinds(2)),
    ("From Ben\n3o\n3s: Fine.", 2, "Ben", :both_kinds(2)),
    ("From Ben\n3o: Fine.\n3o: Good.", 2, "Ben", :second_remark(2)),
    ("From Ben\n3o: Fine.\n3o: Fine.", 2, "Ben", :second_remark(2)),
  ]

  for (paste, line, sender, problem) in refusals {
    expect refusal_of(paste) == RefusedMessage { line, sender, problem }
  }
}

fn claims_in(lines: Str) -> List<Size>? {
  circle = ann_ben_and_cho()
  sheets = read("From Ben\n{lines}", circle.members, circle.poems.size)
  (try sheets[1].claims).keys().sorted()
}

test "a sheet's Mine lines add up, wherever they are" {
  expect claims_in("Mine 4, 09\n3o\nMine\nMine\t12,4 4 ,1,") == [0, 3, 8, 11]
  expect claims_in(each("Mine", "3o\nMine  ")) == []
  expect claims_in(each("3o", "3o: Mine 4")) is none
}

test "a Mine line of any other form is refused" {
  for text in [
    "Mine4", "Mine,4", "Mine ,", "Mine: 4", "Mine 4: Sorry.", "Mine four", "Mine 4o", "Mine 4.",
    "Mine -4", "Mine +4", "Mine ４", "Mine 4;9", "Mine 4 and 9", "Mines 4",
  ] {
    expect refusal_of("From Ben\n1o\n{text}") == in_bens_sheet(2, :not_claims)
  }

  expect refusal_of("From Ben\n{each("mine 4", "3o Mine 4")}") == in_bens_sheet(1, :not_picks)
  number = each("0", "13", "99999999999999999999999")
  expect refusal_of("From Ben\nMine 4 {number}") == in_bens_sheet(1, :claims_no_poem)
}

test "a name that fits both of a saved meeting's twins names nobody" {
  twins = json.decode_saved<Meeting>(
    `{"members":[{"name":"Ann Lee"},{"name":"AnnLee"}],"poems":[{"text":"a"}],"is_shuffled":true}`
  )
  expect refusal_of("From Ann Lee\n1o", twins)
    == RefusedMessage { line: 0, problem: :no_single_member }
}

type Poem = Int where 0 <= it < 12
const separators = [" ", ",", " , ", "\t", "\u{3000}", "\n", "\r\r\n"]

test "a sheet reads back, however it's spelled" (picks: List<(Poem, Pick, Line?, u8)>) {
  var sheet = PickSheet {}, paste = "From Ben\n"
  for (poem, drawn, remark, style) in picks {
    kind = copy sheet.picks.get_or_insert(poem, drawn)
    word = "{"0".repeat(style % 3)}{poem + 1}{kind.name.first_bytes(1)}"
    if remark is some(text) and not sheet.remarks.has(poem) {
      sheet.remarks[poem] = Line.of(unicode.trim(text)) else panic("it's still a line")
      paste.add("\n{word}:{text}\n")
    } else {
      paste.add("{word}{separators[style % separators.size]}")
    }
  }

  if not picks.is_empty() { expect sheets_in(paste) == [(1, sheet)] }
}
