// Types the same keys into two meetings that differ only in their claims and in who wrote the
// revealed poems, and compares their screens cell by cell, with the colors.
import clock { FakeRandom }
import extra/tui { Frame, Run, Style }
import ./app { Page }
import ./desk { Desk, any_keys, back_tab, down, escape, left, paste, right, up }
import ./papers { Paper }
import ./samples { with_picks }

// This is wide enough that no line of credits wraps.
const window = (120, 24)

type Twins { first: Desk, second: Desk }

fn Twins.new(page: Page, first: Meeting, second: Meeting) -> Twins {
  var twins = Twins {
    first: Desk.on_page(page, first, window),
    second: Desk.on_page(page, second, window),
  }

  twins.compare()
  twins
}

// Both get the same luck, in case the keys shuffle the poems.
fn Twins.press_each(edit self, first_keys: Str, second_keys: Str) {
  with Random = FakeRandom.new() { @first.press(first_keys) }
  with Random = FakeRandom.new() { @second.press(second_keys) }
  @compare()
}

// A revealed poem's list of remarks is meant to depend on its author, so that's closed unseen.
fn Twins.press(edit self, keys: Str) {
  state = @first.state
  lists_revealed = keys == "v"
    and state.cursor.page == :discussion
    and state.circle.is_shuffled
    and state.circle.is_revealed(state.cursor.poem)
  typed = if lists_revealed { "v{escape}" } else { Text(keys) }
  @press_each(typed, typed)
}

fn Twins.compare(edit self) {
  expect @first.position() == @second.position()
  expect @first.state.failed_entries == @second.state.failed_entries
  expect @first.state.notice == @second.state.notice
  expect without_reveals(edit @first) == without_reveals(edit @second)
  expect sheet(@first.state.circle) == sheet(@second.state.circle)
}

fn sheet(circle: Meeting) -> Text {
  Paper.sheet.text(circle) catch refusal { "{refusal.message}" }
}

// Returns the screen, but for what a reveal is meant to change: that poem's author, its points and
// the picks and remarks that count for it.
fn without_reveals(edit user: Desk) -> List<List<Run>> {
  var frame = user.frame()
  circle = user.state.circle
  for row, line in frame.text().lines() {
    match user.state.cursor.page {
      :members | :poems => {}
      :picks => if is_revealed_row(circle, line) { blank(edit frame, row, 0, frame.columns) }
      :discussion => {
        if line.contains("✓ No.") { blank(edit frame, row, 12, 15) }
        is_revealed = circle.is_shuffled and circle.is_revealed(user.state.cursor.poem)
        if is_revealed and outcome_words.any(words => line.contains(words)) {
          blank(edit frame, row, 22, frame.columns - 2)
        }
      }
      // The booklet is all about revealed poems, so it only has to leave the others out.
      :booklet => {
        expect circle.poems.all(
          poem => poem.author is not none or not line.contains("    {poem.text} ")
        )
        if circle.revealed_count() > 0 and line.starts_with(" │") {
          blank(edit frame, row, 0, frame.columns)
        }
      }
    }
  }

  frame.runs()
}

const outcome_words = [
  " point",
  " — ",
  "Special pick of",
  "Picked by",
  "author's own",
  "Every poem is revealed",
]

// A row of the table begins with its poem's number.
fn is_revealed_row(circle: Meeting, line: Str) -> Bool {
  number = line.trim().cut(' ').0.to_int() else return false
  1 <= number <= circle.poems.size and circle.is_revealed(number - 1)
}

fn blank(edit frame: Frame, row: Int, from: Int, to: Int) {
  frame.put(from, row, " ".repeat(to - from), Style {})
}

const authors = [Author.member(0), :member(1), :member(2), :unclaimed]

// Ann and Ben have used up their special picks, and each of them picked the first poem.
fn in_progress(first_author: Author, second_author: Author) -> Meeting {
  var circle = with_picks(["so.", "o.o", ".so", "oo."])
  for (poem, reader) in [(0, 0), (1, 2), (3, 0), (3, 1)] {
    circle.set_remark(poem, reader, "Fine.")
  }

  circle.record_turn(0, 1, :spoke)
  circle.reveal_author(0, first_author)
  circle.reveal_author(1, second_author)
  circle
}

test "the comparison sees everything but the reveals" {
  circle = in_progress(:member(0), :member(0))
  page = each(Page.picks, Page.discussion)
  var user = Desk.on_page(page, circle, window)
  var other_authors = Desk.on_page(page, in_progress(:member(2), :unclaimed), window)
  expect user.press("") != other_authors.press("")

  var changed = copy circle
  changed.set_pick(3, 0, none)
  var other_pick = Desk.on_page(page, changed, window)
  expect without_reveals(edit user) != without_reveals(edit other_pick)
}

test "every page and refusal is the same, whoever wrote the revealed poems" {
  other = in_progress(each(authors), each(authors))
  var twins = Twins(:members, in_progress(:unclaimed, :unclaimed), other)

  // Each of these is refused for the reason beside it, or else accepted.
  tour: List<(Text, Text)> = [
    ("x", "authors have been revealed"),
    ("aann\r", "Another member has that name"),
    ("{escape}o1\r", "already has more picks"),
    ("{escape}\try", "authors have been revealed"),
    ("{escape}\t1o", "author is known"),
    ("3s", "no pick of that kind left"),
    ("1c", ""),
    ("!\r", ""),
    ("{right}2c", "has no pick"),
    ("2o", "author is known"),
    ("4s", "no pick of that kind left"),
    ("{right}1o", "author is known"),
    ("4s", ""),
    (paste("From Ann\n2o 4o"), "message is refused"),
    (paste("From Ben\n1o 2o"), "message is refused"),
    (paste("From Cho\n2o 3s 4s"), "message is refused"),
    (paste("From Ann\n1s: Mine?\n2o\n4o: Good."), ""),
    ("\t", ""),
    ("v", ""),
    (escape, ""),
    ("t", "Nobody has had a turn"),
    ("s", ""),
    ("p", ""),
    ("s", ""),
    ("t", ""),
    ("\r", ""),
    ("t{down}", ""),
    ("\r", ""),
    ("t\r", ""),
    ("t", "Nobody has had a turn"),
    ("sp", ""),
    ("r", ""),
    ("zed\r", "Nobody has that name"),
    ("{escape}{right}", ""),
    (right, ""),
    (right, ""),
    ("n", ""),
    ("\t", ""),
    (back_tab, ""),
  ]

  for (keys, reason) in tour {
    twins.press(keys)
    expect if twins.first.state.notice is some(:problem(message)) {
      reason != "" and message.contains(reason)
    } else {
      reason == ""
    }
  }
}

test "the warnings about papers don't tell who wrote a poem whose reveal is taken back" {
  var twins = Twins(
    :discussion,
    in_progress(:unclaimed, :unclaimed),
    in_progress(each(authors), each(authors)),
  )
  write_papers(edit twins.first)
  write_papers(edit twins.second)
  for keys in ["{left}{left}{left}b", "{right}b", "{right}b", "{right}b"] { twins.press(keys) }
  expect twins.first.state.circle.revealed_count() == 0
  expect twins.first.state.stale_papers == [:booklet]
}

// Nos. 1 and 2 are revealed, and Nos. 3 and 4 aren't.
fn with_claims(message: Str) -> Meeting {
  var user = Desk.on_page(:picks, in_progress(:unclaimed, :unclaimed))
  user.press(paste(message))
  expect user.state.failed_entries.is_empty()
  user.state.circle
}

// Each of these claims only unrevealed poems.
const claim_lines = ["Mine", "Mine 3", "Mine 4", "Mine 3 4"]

test "no page, refusal or undo tells who has claimed an unrevealed poem" {
  first = with_claims("From Ann\nMine 3")
  second = with_claims("From Ann\n{each(claim_lines)}\nFrom Ben\n{each(claim_lines)}")
  var twins = Twins(:picks, first, second)
  for keys in [paste("From Ann\nMine 3"), "u", "u"] { twins.press(keys) }
  for line in claim_lines {
    for rest in ["", "\n3o", "\nMine 5", "\n3s 4s"] {
      twins.press_each(paste("From Cho\nMine 3\n2o{rest}"), paste("From Cho\n{line}\n2o{rest}"))
      twins.press("d")
    }

    twins.press_each(paste("From Cho\nMine 3 5"), paste("From Cho\n{line} 5"))
    twins.press("d")
  }

  for keys in [
    "3o",
    "4x",
    "\t",
    "r",
    "un",
    escape,
    right,
    right,
    "r",
    escape,
    "\t",
    "\t",
    "x",
    "\t",
  ] {
    twins.press(keys)
  }
}

const starts = ["From Ben\n1o\n", "From Ben ", "Hello\nFrom Ben\n"]

// What's the same in two messages. Only a whole pick has a number.
const open_words = [
  " ", ",", ":", "\n", "\nMine", " mine", "\nMy poems", "\nFrom", "\nFrom Cho\n", " 3o", " 4s",
  " 13o",
]

// What differs between them: two unrevealed poems, two numbers that are no poem's, or two words.
const secret_words = [("3", "4"), ("04", "3"), ("34", "43"), ("0", "5"), ("third", "last")]

type Word = open(u8) | secret(u8)
type Words = List<Word> where it.size <= 8

// Any word that isn't a pick may be a try at claiming a poem, however it's put.
test "what any page shows of a message depends on no number or word but its picks" (
  page: Page,
  start: u8,
  words: Words,
) {
  var first = Text(starts[start % starts.size]), second = copy first
  for word in words {
    match word {
      :open(choice) => {
        first.add(open_words[choice % open_words.size])
        second.add(open_words[choice % open_words.size])
      }
      :secret(choice) => {
        first.add(" {secret_words[choice % secret_words.size].0}")
        second.add(" {secret_words[choice % secret_words.size].1}")
      }
    }
  }

  circle = in_progress(:unclaimed, :unclaimed)
  var twins = Twins(page, circle, circle)
  twins.press_each(paste(first), paste(second))
}

fn write_papers(edit user: Desk) {
  for paper in Paper.all {
    user.state.note_file(paper, :holding(Frozen.of(paper.text(user.state.circle).into_bytes())))
  }
}

type Poem = Int where 0 <= it < 4
type Reader = Int where 0 <= it < 3

// A position in `authors`, which is also a row of the dialog that asks for one.
type Choice = Int where 0 <= it < 4
type Step = key(u8) | reveal_as(Choice, Choice)
type Steps = List<Step> where it.size <= 40

// No poem gets two claimants, since its reveal is meant to tell of those.
fn give_claims(edit circle: Meeting, claimants: [Reader?]) {
  for member in 0..circle.members.size {
    poems = List.filled_by(claimants.size, poem => Size(poem))
    circle.replace_claims(
      member,
      Set.of(poems.filter(poem => claimants[poem] is some(id) and id == member)),
    )
  }
}

test "generated keys show the same screens, whoever wrote or claimed the poems" (
  picks: List<(Poem, Reader, Pick, Bool)>,
  reveals: [(Choice, Choice)?; 3],
  claimants: [(Reader?, Reader?); 4],
  page: Page,
  steps: Steps,
) {
  var first = with_picks(List.filled(4, "..."))
  for (poem, reader, kind, has_remark) in picks {
    first.set_pick(poem, reader, kind) catch :none_left { continue }
    if has_remark { first.set_remark(poem, reader, "Fine.") }
  }

  var second = copy first
  give_claims(edit first, claimants.map(pair => pair.0))
  give_claims(edit second, claimants.map(pair => pair.1))
  for poem, choices in reveals {
    (first_choice, second_choice) = choices else continue
    first.reveal_author(poem, authors[first_choice])
    second.reveal_author(poem, authors[second_choice])
  }

  var twins = Twins(page, first, second)
  for step in steps {
    match step {
      :key(choice) => twins.press(any_keys[choice % any_keys.size])
      :reveal_as(first_choice, second_choice) => {
        twins.press(escape)
        for _ in 0..twins.first.tabs_to(:discussion) { twins.press("\t") }
        expect twins.first.state.cursor.page == :discussion
        twins.press("r")
        if twins.first.state.question is some(:author) {
          twins.press_each(
            "{down.repeat(first_choice + 1)}\r",
            "{down.repeat(second_choice + 1)}\r",
          )
        }
      }
    }
  }
}
