// Checks which files are opened as meetings, and that a saved one comes back whole.
import json { Json }
import ./desk { Desk }
import ./meeting { Author, Meeting, Pick, Turn }
import ./samples { with_picks }

// These have the form of a saved meeting, and none of its rules.
data LooseMember {
  name: Text,
  picks: Map<Size, Pick> = Map(),
  remarks: Map<Size, Text> = Map(),
  turns: Map<Size, Turn> = Map(),
}

data LoosePoem { text: Text = "frog", author: Author? = none }

data LooseMeeting {
  members: List<LooseMember>,
  poems: List<LoosePoem>,
  is_shuffled: Bool,
  claims: Map<Size, List<Size>> = Map(),
}

LooseMeeting is Json

test "a file is opened just if it keeps the rules, and then every page can show it" {
  for is_shuffled in [false, true] {
    for poem_count in 0..3 { try_meetings(is_shuffled, poem_count) }
  }
}

fn try_meetings(is_shuffled: Bool, poem_count: Size) {
  plain = LooseMeeting {
    members: [LooseMember { name: "Ann" }, LooseMember { name: "Ben" }],
    poems: List.filled(poem_count, LoosePoem {}),
    is_shuffled,
  }

  is_sound = poem_count > 0 or not is_shuffled
  expect opens(plain) == is_sound
  expect opens(LooseMeeting { ..plain, members: [] }) == is_sound
  for name in ["Ann", "ANN", " ann", "Anna"] {
    var renamed = copy plain
    renamed.members[1].name = name
    expect opens(renamed) == (is_sound and name == "Anna")
  }

  for poem in 0..3 {
    has_number = is_shuffled and poem < poem_count
    var picked = copy plain, discussed = copy plain
    picked.members[1].picks[poem] = :special
    discussed.members[1].turns[poem] = :spoke
    expect opens(picked) == has_number and opens(discussed) == has_number
    for member in 0..3 {
      claimed = LooseMeeting { ..plain, claims: Map.of_pairs([(member, [poem])]) }
      expect opens(claimed) == (has_number and member < 2)
    }

    for remark in ["Fine.", " ", "a\nb"] {
      picked.members[1].remarks[poem] = remark
      discussed.members[1].remarks[poem] = remark
      expect opens(picked) == (has_number and remark == "Fine.") and not opens(discussed)
    }
  }

  if poem_count == 0 { return }
  for author in [Author.member(1), :member(2), :unclaimed] {
    var revealed = copy plain
    revealed.poems[0].author = author
    expect opens(revealed) == (is_shuffled and author != :member(2))
  }
}

// A page that can't show the meeting panics, which fails the test.
fn opens(file: LooseMeeting) -> Bool {
  circle = json.decode_saved<Meeting>(json.encode(file)) catch _ { return false }
  var user = Desk(circle)
  for _ in 0..5 { user.press("\t") }
  true
}

test "whatever is typed comes back as it was saved" (
  title: Text,
  name: Text,
  verse: Text,
  remark: Text,
  is_absent: Bool,
  limit: Size,
  turn: Turn,
) {
  var circle = with_picks(["so", ".o"])
  circle.set_title(title) catch :not_a_line {}
  circle.add_member(name) catch _ {}
  circle.correct_poem(0, verse) catch :not_a_line | :poem_taken {}
  circle.set_allowance(:special, limit) catch :allowance_in_use {}
  circle.set_remark(0, 1, remark) catch :not_a_line {}
  circle.set_absence(1, is_absent)
  circle.record_turn(1, 1, turn)
  circle.reveal_author(0, :member(circle.members.size - 1))
  circle.reveal_author(1, :unclaimed)
  circle.replace_claims(1, Set.of([1, 0]))
  expect json.decode_saved<Meeting>(json.encode(circle)) == circle
}

test "a saved meeting that's cut short anywhere is refused" {
  saved = json.encode(with_picks(["so", ".o"]))
  for size in 0..saved.size {
    expect json.decode_saved<Meeting>(saved.bytes[..size]) fails _
  }
}
