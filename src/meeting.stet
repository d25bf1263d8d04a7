// All that's known about one meeting, and the only ways to change it. Members and poems are
// identified by their positions, which start at 0. A change that's refused changes nothing.
part claims, picks, remarks, reveals, sheets, turns, unchanged

import json { Json }
import random
import unicode
import ./positions

// A name, a title, a poem or a remark.
pub type Line = Text
  where not unicode.trim(it).is_empty() and not it.chars.any(char => char.is_unsafe_to_print()),
    "must be one line of text"

pub data Member {
  name: Line,
  // The picks that this member handed in, by poem.
  picks: Map<Size, Pick> = Map(),
  // What this member said about some of those poems.
  remarks: Map<Size, Line> = Map(),
  // What this member did when called on, by poem.
  turns: Map<Size, Turn> = Map(),
  is_absent: Bool = false,
}

pub data Poem {
  // A slash is a line break.
  text: Line,
  // This is none until the poem's reveal, even if someone has claimed it.
  author: Author? = none,
}

pub fn Poem.lines(self) -> List<Text> {
  @text.split('/').map(line => Text(unicode.trim(line))).filter(line => not line.is_empty())
}

// A saved meeting is tested against the claims about its fields as it's read.
pub type Meeting {
  pub readonly title: Line = "Haiku Circle",
  pub readonly allowance: Allowance = Allowance { ordinary: 4, special: 1 },
  pub readonly members: List<Member> = [],
  pub readonly poems: List<Poem> = [],
  // Poems have no numbers until they're shuffled, and none can come or go afterward.
  pub readonly is_shuffled: Bool = false,
  // The poems that each member has claimed. This is the one secret, so it's private, and isn't kept
  // in Member or Poem, which every page reads.
  claims: Map<Size, Set<Size>> = Map(),
}
  // Nobody has more picks of either kind than the meeting allows.
  claim every member in @members {
    member.used(:ordinary) <= @allowance.ordinary and member.used(:special) <= @allowance.special
  }

  // No two members have the same name.
  // allow(slow-guard): this runs once, as a meeting is opened, and its members fit in one room.
  claim every member in @members {
    @members.count(other => unicode.name_key(other.name) == unicode.name_key(member.name)) == 1
  }

  claim not @is_shuffled or not @poems.is_empty()

  // Picks, turns and authors belong to poems that have numbers.
  claim every member in @members {
    every poem, _ in member.picks { @is_shuffled and poem < @poems.size }
  }

  claim every member in @members {
    every poem, _ in member.turns { @is_shuffled and poem < @poems.size }
  }

  // A remark belongs to a pick.
  claim every member in @members {
    every poem, _ in member.remarks { member.picks.has(poem) }
  }

  claim every poem in @poems { poem.author is none or @is_shuffled }
  claim every poem in @poems {
    if poem.author is some(:member(id)) { id < @members.size }
  }

  // A claim is a member's, and is on a poem that has a number.
  claim every member, poems in @claims {
    @is_shuffled and member < @members.size and every poem in poems { poem < @poems.size }
  }

  // Each thing that has been entered can be changed only by the methods that are listed for it,
  // whose own claims say how. A new method has to leave them all alone, or else be listed.
  claim every method except [reveal_author, take_back_reveal] { keeps_authors(old self, self) }
  claim every method except [set_pick, replace_sheet, remove_member] { keeps_picks(old self, self) }
  claim every method except [set_pick, set_remark, replace_sheet, remove_member] {
    keeps_remarks(old self, self)
  }
  claim every method except [record_turn, take_back_turn, remove_member, reopen] {
    keeps_turns(old self, self)
  }
  claim every method except [replace_claims, remove_member, reopen] { keeps_claims(old self, self) }
  claim every method except [set_absence, remove_member] { keeps_absences(old self, self) }
  claim every method except [rename_member, remove_member] { keeps_names(old self, self) }
  claim every method except [correct_poem] { keeps_numbered_poems(old self, self) }

pub Meeting is Json { is_saved = true }

pub table Refusal  | message: Str {
  not_a_line       | "Type some text, with no tabs or control characters."
  name_taken       | "Another member has that name."
  poem_taken       | "Another poem has those words, apart from capitals and spaces."
  no_poems         | "There are no poems to shuffle."
  already_shuffled | "The poems are already shuffled and numbered."
  not_shuffled     | "The poems have to be shuffled first."
  none_left        | "That reader has no pick of that kind left. Clear one first."
  no_pick          | "That reader has no pick on that poem."
  allowance_in_use | "Someone already has more picks than that. Clear them first."
  member_has_picks | "That member has picks. Clear them first."
  already_revealed | "That poem's author is known. Take back its reveal first."
  nothing_revealed | "No author has been revealed yet."
  turn_taken       | "That member has already had a turn on this poem."
  no_turn          | "That member hasn't had a turn on this poem."
  reveals_begun    | "It's too late for that: authors have been revealed."
  picks_entered    | "Picks have been entered by these numbers. Clear them first."
}

pub fn Meeting.new() -> Meeting { Meeting {} }

fn to_line(typed: Str) -> Line { Line.of(unicode.trim(typed)) else fail Refusal.not_a_line }

spec fn is_line(typed: Str) -> Bool { Line.of(unicode.trim(typed)) is not none }

pub fn Meeting.set_title(edit self, typed: Str) {
  claim succeeds == is_line(typed)
  claim if fails { identical(self, old self) }
  claim if succeeds { @title == unicode.trim(typed) }
  claim identical(self, Meeting { ..old self, title: @title })

  @title = to_line(typed)
}

// Two names or poems are twins, and have the same key, if they differ only in capitals or spaces.
// No change makes twins, but that isn't a claim on Meeting, since a saved one may have some.
pub fn twin_key(text: Str) -> Text { unicode.words(unicode.name_key(text)).join("") }

// `replaced` is the position of the name or poem that this one would take the place of.
fn has_twin(known: [Line], text: Str, replaced: Size? = none) -> Bool {
  key = twin_key(text)
  for id, other in known {
    if id != replaced and twin_key(other) == key { return true }
  }

  false
}

// Returns the member whose whole name this is, apart from capitals and spaces, if there's just one.
pub fn member_named(members: [Member], typed: Str) -> Size? {
  claim every id, member in members {
    (result == id)
      == (twin_key(member.name) == twin_key(typed) and every other_id, other in members {
        other_id == id or twin_key(other.name) != twin_key(typed)
      })
  }

  key = twin_key(typed)
  first = members.find_where(member => twin_key(member.name) == key)
  last = members.find_last_where(member => twin_key(member.name) == key)
  if first == last { first } else { none }
}

// Returns the poem that has this number, if there is one.
pub fn poem_numbered(digits: Str, poem_count: Size) -> Size? {
  number = try digits.parse_digits(10)
  if 1 <= number <= poem_count { Size(number - 1) } else { none }
}

fn Meeting.names(self) -> List<Line> { @members.map(member => member.name) }
fn Meeting.texts(self) -> List<Line> { @poems.map(poem => poem.text) }

pub fn Meeting.add_member(edit self, typed: Str) {
  claim succeeds
    == (is_line(typed)
      and every member in old @members { twin_key(member.name) != twin_key(unicode.trim(typed)) })
  claim if fails { identical(self, old self) }
  claim if succeeds {
    @members.size == old @members.size + 1
      and @members[@members.size - 1].name == unicode.trim(typed)
  }

  claim identical(self, Meeting { ..old self, members: @members })

  name = to_line(typed)
  if has_twin(@names(), name) { fail Refusal.name_taken }
  @members.push(Member { name })
}

pub fn Meeting.rename_member(edit self, member: Size, typed: Str) {
  require member < @members.size

  claim succeeds
    == (is_line(typed) and every id, other in old @members {
      id == member or twin_key(other.name) != twin_key(unicode.trim(typed))
    })

  claim if fails { identical(self, old self) }
  claim @members.size == old @members.size
  claim if succeeds { @members[member].name == unicode.trim(typed) }
  claim every id, other in old @members { id == member or @members[id].name == other.name }
  claim identical(self, Meeting { ..old self, members: @members })

  name = to_line(typed)
  if has_twin(@names(), name, member) { fail Refusal.name_taken }

  // The names still differ in the way that a saved meeting's have to.
  spec key = unicode.name_key(name)
  prove every id, other in @members { id == member or unicode.name_key(other.name) != key }
  @members[member].name = name
  prove @members.count(other => unicode.name_key(other.name) == key) == 1
}

pub fn Meeting.remove_member(edit self, member: Size) {
  require member < @members.size

  claim succeeds == ((old self).has_no_authors() and (old @members)[member].picks.is_empty())
  claim if fails { identical(self, old self) }
  claim if succeeds {
    identical(@members[..], (old @members)[..member] + (old @members)[member + 1..])
  }

  // Their claims go, and everyone else keeps their own.
  claim if succeeds {
    every id in 0..@members.size {
      every poem in 0..@poems.size {
        @has_claimed(id, poem)
          == (old self).has_claimed(if id < member { id } else { id + 1 }, poem)
      }
    }
  }

  claim identical(self, Meeting { ..old self, members: @members, claims: @claims })

  // A reveal names its author by position, which a removal would shift.
  if @revealed_count() > 0 { fail Refusal.reveals_begun }
  if not @members[member].picks.is_empty() { fail Refusal.member_has_picks }
  @members.remove(member)
  @claims = claims_without(@claims, member)
}

// A poem that came after the shuffle would have the last number, and everyone would know whose it
// was.
pub fn Meeting.add_poem(edit self, typed: Str) {
  claim succeeds
    == (not @is_shuffled
      and is_line(typed)
      and every poem in old @poems { twin_key(poem.text) != twin_key(unicode.trim(typed)) })
  claim if fails { identical(self, old self) }
  claim if succeeds {
    @poems.size == old @poems.size + 1
      and @poems[..old @poems.size] == old @poems
      and @poems[old @poems.size].text == unicode.trim(typed)
  }

  claim identical(self, Meeting { ..old self, poems: @poems })

  if @is_shuffled { fail Refusal.already_shuffled }
  text = to_line(typed)
  if has_twin(@texts(), text) { fail Refusal.poem_taken }
  @poems.push(Poem { text })
}

pub fn Meeting.correct_poem(edit self, poem: Size, typed: Str) {
  require poem < @poems.size

  claim succeeds
    == (is_line(typed) and every id, other in old @poems {
      id == poem or twin_key(other.text) != twin_key(unicode.trim(typed))
    })

  claim if fails { identical(self, old self) }
  claim @poems.size == old @poems.size
  claim if succeeds { @poems[poem].text == unicode.trim(typed) }
  claim every id, other in old @poems { id == poem or @poems[id] == other }
  claim identical(self, Meeting { ..old self, poems: @poems })

  text = to_line(typed)
  if has_twin(@texts(), text, poem) { fail Refusal.poem_taken }
  @poems[poem].text = text
}

pub fn Meeting.remove_poem(edit self, poem: Size) {
  require poem < @poems.size

  claim succeeds == not @is_shuffled
  claim if fails { identical(self, old self) }
  claim if succeeds { @poems == (old @poems)[..poem] + (old @poems)[poem + 1..] }
  claim identical(self, Meeting { ..old self, poems: @poems })

  if @is_shuffled { fail Refusal.already_shuffled }
  @poems.remove(poem)
}

// The order in which the poems were handed in hints at who wrote them, so it isn't kept.
pub fn Meeting.shuffle(edit self, seed: Int) {
  claim succeeds == (not old @is_shuffled and old @poems.size > 0)
  claim if fails { identical(self, old self) } else { @is_shuffled }
  claim is_permutation(@poems, old @poems)
  claim identical(self, Meeting { ..old self, poems: @poems, is_shuffled: @is_shuffled })

  if @is_shuffled { fail Refusal.already_shuffled }
  if @poems.is_empty() { fail Refusal.no_poems }
  var rng = random.new(seed)
  rng.shuffle(edit @poems)
  @is_shuffled = true
}

// Takes the poems' numbers away, so that poems can be added or removed before another shuffle.
pub fn Meeting.reopen(edit self) {
  claim if not (old self).has_no_authors() {
    fails :reveals_begun
  } else if any member in old @members { not member.picks.is_empty() } {
    fails :picks_entered
  } else {
    succeeds
  }

  claim if fails { identical(self, old self) } else { not @is_shuffled and @claims.is_empty() }
  claim @members.size == old @members.size
  claim if succeeds {
    every id, member in old @members { identical(@members[id], Member { ..member, turns: Map() }) }
  }

  claim identical(self, Meeting {
    ..old self,
    members: @members,
    is_shuffled: @is_shuffled,
    claims: @claims,
  })

  if @revealed_count() > 0 { fail Refusal.reveals_begun }
  if @members.any(member => not member.picks.is_empty()) { fail Refusal.picks_entered }
  for edit member in @members { member.turns = Map() }
  @claims.clear()
  @is_shuffled = false
}
