// What's printed for the members: the sheet that they choose from, and the booklet.
import ./agenda
import ./meeting { Meeting, Pick, Poem, Refusal }
import ./positions

pub type Paper = sheet | booklet

pub fn Paper.text(self, circle: Meeting) -> Text {
  match self {
    :sheet => sheet(circle)
    :booklet => booklet(circle)
  }
}

// What the folder has under a paper's name. It's frozen because the App is copied for every key.
pub type PaperFile = missing | unreadable | holding(Frozen<List<u8>>)

// Returns the papers whose files exist, and aren't known to be what would be written now.
pub fn stale(circle: Meeting, files: Map<Paper, PaperFile>) -> List<Paper> {
  Paper.all.filter(paper => files.get(paper) is some(file) and paper.is_stale(circle, file))
}

fn Paper.is_stale(self, circle: Meeting, file: PaperFile) -> Bool {
  :holding(written) = file else return file is :unreadable
  fresh = @text(circle) catch _ { return true }
  fresh.bytes != written[..]
}

// Returns the shuffled poems, numbered and unsigned.
fn sheet(circle: Meeting) -> Text {
  if not circle.is_shuffled { fail Refusal.not_shuffled }

  var page = "{circle.title}\n\n"
  page.add(
    "Your picks: {circle.allowance.ordinary} ordinary, {circle.allowance.special} special.\n\n"
  )
  number_width = "{circle.poems.size}".size
  for index, poem in circle.poems {
    page.add("{"{index + 1}".pad_start(number_width)}. {poem.text}\n")
  }

  page
}

// Returns the revealed poems, with the most points first now that authors' own picks are gone.
// Poems that tie are in the order of the discussion.
fn contents(circle: Meeting) -> List<Size> {
  claim every poem in result { poem < circle.poems.size }
  claim every id, poem in circle.poems { result.has(id) == (poem.author is not none) }
  claim every later in 0..result.size {
    every earlier in 0..later { result[earlier] != result[later] }
  }

  claim every later in 0..result.size {
    every earlier in 0..later {
      circle.points(result[earlier]) >= circle.points(result[later])
    }
  }

  var poems = agenda.order(circle).filter(poem => circle.is_revealed(poem))
  poems.sort_by(poem => -circle.points(poem))
  poems
}

fn selectors(circle: Meeting, poem: Size, kind: Pick) -> List<Size> {
  require poem < circle.poems.size

  claim every reader in result { reader < circle.members.size }
  claim every later in 0..result.size {
    every earlier in 0..later { result[earlier] < result[later] }
  }

  claim every id, member in circle.members {
    result.has(id)
      == (member.picks.get(poem) == some(kind) and circle.poems[poem].author != some(:member(id)))
  }

  positions.below(circle.members.size).filter(reader => circle.counted_pick(poem, reader) == kind)
}

pub fn booklet(circle: Meeting) -> Text {
  claim succeeds == any poem in circle.poems { poem.author is not none }
  claim if succeeds {
    every id, poem in circle.poems { poem.author is none or result.contains(entry(circle, id)) }
  }

  poems = contents(circle)
  if poems.is_empty() { fail Refusal.nothing_revealed }

  var page = "{circle.title}\n"
  for done, poem in poems {
    invariant every earlier in 0..done { page.contains(entry(circle, poems[earlier])) }

    page.add(entry(circle, poem))
  }

  left_out = circle.poems.size - poems.size
  if left_out > 0 {
    page.add("\n{left_out.with_noun("poem is", "poems are")} still to be revealed.\n")
  }

  page
}

fn entry(circle: Meeting, poem: Size) -> Text {
  claim if circle.poems[poem].author is some(:member(id)) {
    result.contains("        — {circle.members[id].name}\n")
  }

  claim result.contains(verse(circle.poems[poem]))
  claim every line in credits(circle, poem) { result.contains(line) }
  claim every line in remarks(circle, poem) { result.contains(line) }

  author = circle.poems[poem].author else panic("the booklet has only revealed poems")
  var text = "\n{"-".repeat(40)}\n"
  text.add("No. {poem + 1}, {circle.points(poem).with_noun("point", "points")}\n\n")
  text.add(verse(circle.poems[poem]))
  text.add("        — {circle.author_name(author)}\n")
  lines = credits(circle, poem) + remarks(circle, poem)
  if lines.is_empty() { text } else { "{text}\n{lines.join("\n")}\n" }
}

fn verse(poem: Poem) -> Text {
  claim every line in poem.lines() { result.contains(line) }

  lines = poem.lines()
  var text = ""
  for done, line in lines {
    invariant every earlier in 0..done { text.contains(lines[earlier]) }

    text.add("    {line}\n")
  }

  text
}

// Returns a line for each kind of pick that the poem has, naming its selectors.
pub fn credits(circle: Meeting, poem: Size) -> List<Text> {
  claim every id, member in circle.members {
    if circle.counted_pick(poem, id) is not none {
      any line in result { line.contains(member.name) }
    }
  }

  var lines = List<Text>()
  for (kind, label) in [(Pick.special, "Special pick of"), (Pick.ordinary, "Picked by")] {
    names = selectors(circle, poem, kind).map(reader => "{circle.members[reader].name}")
    if not names.is_empty() { lines.push("{label} {names.join(", ")}") }
  }

  lines
}

// Returns a line for each remark on the poem that counts, with its reader's name.
pub fn remarks(circle: Meeting, poem: Size) -> List<Text> {
  claim result.size == circle.remarkers(poem).size
  claim every row, id in circle.remarkers(poem) {
    result[row] == "{circle.members[id].name}: {circle.members[id].remarks[poem]}"
  }

  circle.remarkers(poem).map(id => "{circle.members[id].name}: {circle.members[id].remarks[poem]}")
}
