// Plays generated meetings on the real code and on a plain model of SPEC.md, and compares them.
import json
import ./agenda
import ./invitations
import ./meeting { Line, Meeting, Pick, PickSheet }
import ./papers
import ./samples { with_picks }

const names = ["Ann", "Ben", "Cho"]

type Id = Int where 0 <= it < 3

type Remark = blank | fine | quiet

type Step =
  | pick(Id, Id, Pick?)
  | remark(Id, Id, Remark)
  | send(Id, [(Pick, Remark)?; 3])
  | speak(Id, Id)
  | unspeak(Id, Id)
  | name_author(Id, Id)
  | say_mine(Id, [Bool; 3])
  | name_nobody(Id)
  | take_back(Id)
  | mark(Id, is_absent: Bool)

// The rows of each grid are poems, and its columns members. Everyone has one pick of each kind.
type Model {
  points: [[Int; 3]; 3] = [[0; 3]; 3],
  remarks: [[Remark; 3]; 3] = [[Remark.blank; 3]; 3],
  has_spoken: [[Bool; 3]; 3] = [[false; 3]; 3],
  has_claimed: [[Bool; 3]; 3] = [[false; 3]; 3],
  is_revealed: [Bool; 3] = [false; 3],
  authors: [Id?; 3] = [none; 3],
  is_absent: [Bool; 3] = [false; 3],
}

table worth_of(pick: Pick?) -> Int {
  none            => 0
  some(:ordinary) => 1
  some(:special)  => 2
}

// Returns false if the step isn't allowed.
fn Model.apply(edit self, step: Step) -> Bool {
  match step {
    :pick(poem, reader, pick) => {
      worth = worth_of(pick)
      is_spent = [0, 1, 2].any(other => other != poem and @points[other][reader] == worth)
      if @is_revealed[poem] or (worth > 0 and is_spent) { return false }
      @points[poem][reader] = worth
      if worth == 0 { @remarks[poem][reader] = :blank }
    }
    :remark(poem, reader, remark) => {
      if @points[poem][reader] == 0 { return false }
      @remarks[poem][reader] = remark
    }
    :send(reader, cells) => {
      worths = cells.map(cell => if cell is some((kind, _)) { worth_of(kind) } else { 0 })
      if [1, 2].any(worth => worths.count(each => each == worth) > 1) { return false }
      if [0, 1, 2].any(poem => @is_revealed[poem] and @points[poem][reader] != worths[poem]) {
        return false
      }

      for poem, cell in cells {
        @points[poem][reader] = worths[poem]
        @remarks[poem][reader] = if cell is some((_, remark)) { remark } else { :blank }
      }
    }
    :speak(poem, member) => {
      if @is_revealed[poem] or @has_spoken[poem][member] { return false }
      @has_spoken[poem][member] = true
    }
    :unspeak(poem, member) => {
      if @is_revealed[poem] or not @has_spoken[poem][member] { return false }
      @has_spoken[poem][member] = false
    }
    :name_author(poem, member) => {
      if @is_revealed[poem] { return false }
      @is_revealed[poem] = true
      @authors[poem] = member
    }
    :say_mine(member, row) => for poem, is_mine in row { @has_claimed[poem][member] = is_mine }
    :name_nobody(poem) => {
      if @is_revealed[poem] { return false }
      @is_revealed[poem] = true
      @authors[poem] = match @has_claimed[poem] {
        [true, false, false] => 0
        [false, true, false] => 1
        [false, false, true] => 2
        else => none
      }
    }
    :take_back(poem) => {
      @is_revealed[poem] = false
      @authors[poem] = none
    }
    :mark(member, is_absent) => @is_absent[member] = is_absent
  }

  true
}

fn Model.worth(self, poem: Int, reader: Int) -> Int {
  if @authors[poem] is some(author) and author == reader { 0 } else { @points[poem][reader] }
}

fn Model.times_spoken(self, member: Int) -> Int { @has_spoken.count(row => row[member]) }

fn sheet_of(cells: [(Pick, Remark)?]) -> PickSheet {
  var sheet = PickSheet {}
  for poem, cell in cells {
    (kind, remark) = cell else continue
    sheet.picks[poem] = kind
    if remark != :blank {
      sheet.remarks[poem] = Line.of(remark.name) else panic("it's a line")
    }
  }

  sheet
}

fn apply(edit circle: Meeting, step: Step) -> Bool {
  {
    match step {
      :pick(poem, reader, pick) => circle.set_pick(poem, reader, pick)
      :remark(poem, reader, remark) => {
        circle.set_remark(poem, reader, if remark is :blank { "" } else { remark.name })
      }
      :send(reader, cells) => circle.replace_sheet(reader, sheet_of(cells))
      :speak(poem, member) => circle.record_turn(poem, member, :spoke)
      :unspeak(poem, member) => circle.take_back_turn(poem, member)
      :name_author(poem, member) => circle.reveal_author(poem, :member(member))
      :say_mine(member, row) => {
        circle.replace_claims(member, Set.of([Size(0), 1, 2].filter(poem => row[poem])))
      }
      :name_nobody(poem) => circle.reveal_author(poem, :unclaimed)
      :take_back(poem) => circle.take_back_reveal(poem)
      :mark(member, is_absent) => circle.set_absence(member, is_absent)
    }
  } catch _ {
    return false
  }

  true
}

fn compare_poem(circle: Meeting, model: Model, poem: Size) {
  expect circle.points(poem) == [0, 1, 2].sum(reader => model.worth(poem, reader))

  waiting = [0, 1, 2].filter(id => not model.is_absent[id] and not model.has_spoken[poem][id])
  expect invitations.queue(circle, poem).map(id => Int(id)).sorted() == waiting
  admirers = waiting.filter(id => model.points[poem][id] > 0)
  if admirers.map(id => model.times_spoken(id)).min() is some(least) {
    first = invitations.queue(circle, poem)[0]
    expect admirers.has(first) and model.times_spoken(first) == least
  }

  remarks = [0, 1, 2]
    .filter(id => model.remarks[poem][id] != :blank and model.worth(poem, id) > 0)
    .map(id => "{names[id]}: {model.remarks[poem][id].name}")
  expect papers.remarks(circle, poem) == remarks

  booklet = papers.booklet(circle) catch _ { "" }
  entries = booklet.split_text("\nNo. ").filter(entry => entry.contains("poem {poem + 1}\n"))
  expect entries.size == if model.is_revealed[poem] { 1 } else { 0 }
  if not model.is_revealed[poem] { return }
  expect entries[0].contains("— (unclaimed)") == (model.authors[poem] is none)
  expect entries[0].lines().filter(line => line.contains(": ")).map(line => Text(line)) == remarks
  for id, name in names {
    naming = entries[0].lines().filter(line => line.contains(name) and not line.contains(": "))
    role = if model.authors[poem] is some(author) and id == author {
      "—"
    } else {
      ["", "Picked by", "Special"][model.worth(poem, id)]
    }

    expect naming.size == if role == "" { 0 } else { 1 }
    expect naming.all(line => line.contains(role))
  }
}

test "a meeting agrees with the model after every step" (steps: List<Step>) {
  var circle = with_picks(["...", "...", "..."]), model = Model {}
  circle.set_allowance(:ordinary, 1)
  for step in steps {
    expect apply(edit circle, step) == model.apply(step)
    expect agenda.order(circle).map(poem => -model.points[poem].sum()).is_sorted()
    for poem in 0..3 { compare_poem(circle, model, poem) }
  }

  expect json.decode_saved<Meeting>(json.encode(circle)) == circle
}
