// Every change that the secretary can make to a meeting.
part anonymity

import ./meeting { Author, Meeting, Pick, PickSheet, Refusal, Turn }

// The App takes a change only in this form, so one that's left off the list can't be made.
pub type Change =
  | set_title(Text)
  | set_allowance(Pick, Size)
  | add_member(Text)
  | rename_member(member: Size, Text)
  | remove_member(member: Size)
  | set_absence(member: Size, is_absent: Bool)
  | add_poem(Text)
  | correct_poem(poem: Size, Text)
  | remove_poem(poem: Size)
  | shuffle(seed: Int)
  | reopen
  | set_pick(poem: Size, reader: Size, Pick?)
  | set_remark(poem: Size, reader: Size, Text)
  | replace_sheet(reader: Size, PickSheet)
  | replace_claims(member: Size, poems: Set<Size>)
  | record_turn(poem: Size, member: Size, Turn)
  | take_back_turn(poem: Size, member: Size)
  | reveal_author(poem: Size, Author)
  | take_back_reveal(poem: Size)

pub fn Change.apply(self, edit circle: Meeting) {
  match self {
    :set_title(typed) => circle.set_title(typed)
    :set_allowance(kind, limit) => circle.set_allowance(kind, limit)
    :add_member(typed) => circle.add_member(typed)
    :rename_member(member, typed) => circle.rename_member(member, typed)
    :remove_member(member) => circle.remove_member(member)
    :set_absence(member, is_absent) => circle.set_absence(member, is_absent)
    :add_poem(typed) => circle.add_poem(typed)
    :correct_poem(poem, typed) => circle.correct_poem(poem, typed)
    :remove_poem(poem) => circle.remove_poem(poem)
    :shuffle(seed) => circle.shuffle(seed)
    :reopen => circle.reopen()
    :set_pick(poem, reader, pick) => circle.set_pick(poem, reader, pick)
    :set_remark(poem, reader, typed) => circle.set_remark(poem, reader, typed)
    // allow(slow-guard): this looks once at each pick on one member's sheet.
    :replace_sheet(reader, sheet) => circle.replace_sheet(reader, sheet)
    // allow(slow-guard): this looks once at each poem that one member claims.
    :replace_claims(member, poems) => circle.replace_claims(member, poems)
    :record_turn(poem, member, turn) => circle.record_turn(poem, member, turn)
    :take_back_turn(poem, member) => circle.take_back_turn(poem, member)
    :reveal_author(poem, author) => circle.reveal_author(poem, author)
    :take_back_reveal(poem) => circle.take_back_reveal(poem)
  }
}
