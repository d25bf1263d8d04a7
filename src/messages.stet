// Recognizes the messages that members send, and reads their picks, remarks and claims.
import unicode
import ./meeting { Line, Meeting, Member, Pick, PickSheet, Refusal }
import ./pasted

// Where and why a message is refused. `line` is a position in its lines, and `sender` is the member
// whose sheet that's in. It's a name, since members can change places.
pub data RefusedMessage { line: Size, sender: Line? = none, problem: MessageProblem }

// This repeats nothing from the message but a pick's number, since anything else may be a claim.
pub type MessageProblem =
  | no_sender
  | no_single_member
  | second_sheet
  | no_picks
  | not_picks
  | not_a_remark
  | not_claims
  | claims_no_poem
  | no_such_poem(number: Text)
  | both_kinds(poem: Size)
  | second_remark(poem: Size)
  | beyond_allowance(Pick)
  | alters_revealed(poem: Size)
  | refused(Refusal)

// One member's sheet, and where its parts are in the message.
pub type SentSheet {
  // This has no picks only if the sheet has just Mine lines.
  pub readonly sheet: PickSheet = PickSheet {},
  // The poems on its Mine lines, if it has any such line.
  pub readonly claims: Set<Size>? = none,
  sender: Line,
  from_line: Size,
  // The first line that has each pick, by poem.
  pick_lines: Map<Size, Size> = Map(),
}

// Returns the sheets by reader, in the order of the message. This is given the number of poems and
// not the poems, so it can't see an author.
pub fn read(paste: Str, members: [Member], poem_count: Size) -> Map<Size, SentSheet> {
  var sheets = Map<Size, SentSheet>(), sender: Size? = none
  for line, text in pasted.lines(paste) {
    if text.is_empty() { continue }
    if sender_name(text) is some(name) {
      reader = meeting.member_named(members, name)
        else fail RefusedMessage { line, problem: :no_single_member }
      if sheets.has(reader) { fail sheets[reader].refused_at(line, :second_sheet) }
      sheets[reader] = SentSheet { sender: members[reader].name, from_line: line }
      sender = reader
    } else {
      reader = sender else fail RefusedMessage { line, problem: :no_sender }
      sheets[reader].read_line(line, text, poem_count) catch problem {
        fail sheets[reader].refused_at(line, problem)
      }
    }
  }

  for _, sent in sheets {
    if sent.sheet.picks.is_empty() and sent.claims is none {
      fail sent.refused_at(sent.from_line, :no_picks)
    }
  }

  sheets
}

// From and a space count even with no name after them, so that such a message is refused and not
// shown. That's why these lines aren't trimmed.
pub fn has_from_line(paste: Str) -> Bool {
  pasted.raw_lines(paste).any(line => sender_name(line) is not none)
}

// Returns the rest of a line that begins with From and a space.
fn sender_name(line: Str) -> Str? { after_word("From", without_leading_spaces(line)) }

// Returns what comes after this word and its spaces, if the text begins with it and a space.
fn after_word(word: Str, text: Str) -> Str? {
  rest = try text.strip_prefix(word)
  after_spaces = without_leading_spaces(rest)
  if after_spaces.size < rest.size { after_spaces } else { none }
}

fn without_leading_spaces(text: Str) -> Str {
  unicode.split_prefix_where(text, char => char.is_space()).1
}

// Returns true if this has the form of a poem's number, whether or not there's such a poem.
pub fn is_number(text: Str) -> Bool {
  not text.is_empty() and text.bytes.all(byte => byte.is_digit())
}

fn SentSheet.read_line(edit self, line: Size, text: Str, poem_count: Size) {
  if text.starts_with("Mine") { return @read_claims(text, poem_count) }
  (picks, after_colon) = text.cut(':')
  if after_colon is some(typed) {
    poem = @read_pick(line, unicode.trim(picks), poem_count)
    remark = Line.of(unicode.trim(typed)) else fail MessageProblem.not_a_remark
    if @sheet.remarks.has(poem) { fail MessageProblem.second_remark(poem) }
    @sheet.remarks[poem] = remark
    return
  }

  words = listed_words(picks)
  if words.is_empty() { fail MessageProblem.not_picks }
  for word in words { _ = @read_pick(line, word, poem_count) }
}

fn listed_words(list: Str) -> List<Str> {
  unicode
    .split_where(list, char => char is ',' or char.is_space())
    .filter(word => not word.is_empty())
}

// Adds the poems on a Mine line. The word alone claims nothing.
fn SentSheet.read_claims(edit self, text: Str, poem_count: Size) {
  numbers = listed_words(after_word("Mine", text) else "")
  if numbers.is_empty() and text != "Mine" { fail MessageProblem.not_claims }
  if not numbers.all(is_number) { fail MessageProblem.not_claims }

  var poems = @claims.take() else Set<Size>()
  for number in numbers {
    poems.add(meeting.poem_numbered(number, poem_count) else fail MessageProblem.claims_no_poem)
  }

  @claims = poems
}

// Adds a pick such as 3o or 12s, and returns its poem.
fn SentSheet.read_pick(edit self, line: Size, word: Str, poem_count: Size) -> Size {
  kind = kind_for(word.last_bytes(1)) else fail MessageProblem.not_picks
  digits = word[..word.size - 1]
  if not is_number(digits) { fail MessageProblem.not_picks }
  poem = meeting.poem_numbered(digits, poem_count) else fail MessageProblem.no_such_poem(digits)
  if @sheet.picks.get_or_insert(poem, kind) != kind { fail MessageProblem.both_kinds(poem) }
  _ = @pick_lines.get_or_insert(poem, line)
  poem
}

table kind_for(letter: Str) -> Pick? {
  "o"  => :ordinary
  "s"  => :special
  else => none
}

fn SentSheet.refused_at(self, line: Size, take problem: MessageProblem) -> RefusedMessage {
  RefusedMessage { line, sender: @sender, problem }
}

// Finds the line that made the meeting refuse this sheet. A pick that's dropped has no line of its
// own, so that's put down to the From.
pub fn SentSheet.blame(self, circle: Meeting, reader: Size, refusal: Refusal) -> RefusedMessage {
  if circle.revealed_poem_altered_by(reader, @sheet) is some(poem) {
    return @refused_at(@pick_lines.get(poem) else @from_line, :alters_revealed(poem))
  }

  for kind in Pick.all {
    poems = @sheet.picks.keys().filter(poem => @sheet.picks[poem] == kind)
    if poems.get(circle.allowance.limit(kind)) is some(extra) {
      return @refused_at(@pick_lines[extra], :beyond_allowance(kind))
    }
  }

  @refused_at(@from_line, :refused(refusal))
}
