// Reads the picks, remarks and claims that members send by message.
import unicode
import ./meeting { Line, Meeting, Member, Pick, PickSheet, Refusal }

// Where and why a message is refused. `line` is a position in its lines, and `sender` is the member
// whose sheet that's in. It's a name, since members can change places.
pub data RefusedMessage { line: Size, sender: Line? = none, problem: MessageProblem }

// This repeats nothing from the message but a pick's number, since anything else may be a claim.
pub type MessageProblem =
  | no_sender
  | no_single_member
  | second_sheet
  | no_picks
  | not_picks
  | not_a_remark
  | not_claims
  | claims_no_poem
  | no_such_poem(number: Text)
  | both_kinds(poem: Size)
  | second_remark(poem: Size)
  | beyond_allowance(Pick)
  | alters_revealed(poem: Size)
  | refused(Refusal)

// One member's sheet, and where its parts are in the message.
pub type SentSheet {
  // This has no picks only if the sheet has just Mine lines.
  pub readonly sheet: PickSheet = PickSheet {},
  // The poems on its Mine lines, if it has any such line.
  pub readonly claims: Set<Size>? = none,
  sender: Line,
  from_line: Size,
  // The first line that has each pick, by poem.
  pick_lines: Map<Size, Size> = Map(),
}

// Returns the sheets by reader, in the order of the message. This is given the number of poems and
// not the poems, so it can't see an author.
pub fn read(lines: [Text], members: [Member], poem_count: Size) -> Map<Size, SentSheet> {
  var sheets = Map<Size, SentSheet>(), sender: Size? = none
  for line, text in lines {
    if text.is_empty() { continue }
    if sender_name(text) is some(name) {
      reader = meeting.member_named(members, name)
        else fail RefusedMessage { line, problem: :no_single_member }
      if sheets.has(reader) { fail sheets[reader].refused_at(line, :second_sheet) }
      sheets[reader] = SentSheet { sender: members[reader].name, from_line: line }
      sender = reader
    } else {
      reader = sender else fail RefusedMessage { line, problem: :no_sender }
      sheets[reader].read_line(line, text, poem_count) catch problem {
        fail sheets[reader].refused_at(line, problem)
      }
    }
  }

  for _, sent in sheets {
    if sent.sheet.picks.is_empty() and sent.claims is none {
      fail sent.refused_at(sent.from_line, :no_picks)
    }
  }

  sheets
}

fn sender_name(text: Str) -> Str? {
  (gap, name) = unicode.split_prefix_where(try text.strip_prefix("From"), char => char.is_space())
  if gap.is_empty() { none } else { name }
}

fn SentSheet.read_line(edit self, line: Size, text: Str, poem_count: Size) {
  if text.strip_prefix("Mine") is some(rest) { return @read_claims(rest, poem_count) }
  (picks, after_colon) = text.cut(':')
  if after_colon is some(typed) {
    poem = @read_pick(line, unicode.trim(picks), poem_count)
    remark = Line.of(unicode.trim(typed)) else fail MessageProblem.not_a_remark
    if @sheet.remarks.has(poem) { fail MessageProblem.second_remark(poem) }
    @sheet.remarks[poem] = remark
    return
  }

  words = listed_words(picks)
  if words.is_empty() { fail MessageProblem.not_picks }
  for word in words { _ = @read_pick(line, word, poem_count) }
}

fn listed_words(list: Str) -> List<Str> {
  unicode
    .split_where(list, char => char is ',' or char.is_space())
    .filter(word => not word.is_empty())
}

// Adds the poems that come after the word Mine.
fn SentSheet.read_claims(edit self, rest: Str, poem_count: Size) {
  (gap, list) = unicode.split_prefix_where(rest, char => char.is_space())
  numbers = listed_words(list)
  if not rest.is_empty() and (gap.is_empty() or numbers.is_empty()) {
    fail MessageProblem.not_claims
  }

  if not numbers.all(number => number.bytes.all(byte => byte.is_digit())) {
    fail MessageProblem.not_claims
  }

  var poems = @claims.take() else Set<Size>()
  for number in numbers {
    poems.add(meeting.poem_numbered(number, poem_count) else fail MessageProblem.claims_no_poem)
  }

  @claims = poems
}

// Adds a pick such as 3o or 12s, and returns its poem.
fn SentSheet.read_pick(edit self, line: Size, word: Str, poem_count: Size) -> Size {
  (digits, letter) = unicode.split_prefix_where(word, char => char is '0'..='9')
  kind = kind_for(letter) else fail MessageProblem.not_picks
  if digits.is_empty() { fail MessageProblem.not_picks }
  poem = meeting.poem_numbered(digits, poem_count) else fail MessageProblem.no_such_poem(digits)
  if @sheet.picks.get_or_insert(poem, kind) != kind { fail MessageProblem.both_kinds(poem) }
  _ = @pick_lines.get_or_insert(poem, line)
  poem
}

table kind_for(letter: Str) -> Pick? {
  "o"  => :ordinary
  "s"  => :special
  else => none
}

fn SentSheet.refused_at(self, line: Size, take problem: MessageProblem) -> RefusedMessage {
  RefusedMessage { line, sender: @sender, problem }
}

// Finds the line that made the meeting refuse this sheet. A pick that's dropped has no line of its
// own, so that's put down to the From.
pub fn SentSheet.blame(self, circle: Meeting, reader: Size, refusal: Refusal) -> RefusedMessage {
  if circle.revealed_poem_altered_by(reader, @sheet) is some(poem) {
    return @refused_at(@pick_lines.get(poem) else @from_line, :alters_revealed(poem))
  }

  for kind in Pick.all {
    poems = @sheet.picks.keys().filter(poem => @sheet.picks[poem] == kind)
    if poems.get(circle.allowance.limit(kind)) is some(extra) {
      return @refused_at(@pick_lines[extra], :beyond_allowance(kind))
    }
  }

  @refused_at(@from_line, :refused(refusal))
}
