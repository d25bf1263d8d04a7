// Replacing all of one reader's picks and remarks at once.
part of meeting

// Both are by poem.
pub data PickSheet { picks: Map<Size, Pick> = Map(), remarks: Map<Size, Line> = Map() }

// Returns the first revealed poem on which the sheet would add, drop or change a pick. It goes by
// the picks that were handed in, so that it doesn't depend on the author.
pub fn Meeting.revealed_poem_altered_by(self, reader: Size, sheet: PickSheet) -> Size? {
  require reader < @members.size

  first_altered(@poems.map(poem => poem.author is not none), @members[reader].picks, sheet.picks)
}

// This is told which poems are revealed, but it can't see an author.
fn first_altered(is_revealed: [Bool], before: Map<Size, Pick>, after: Map<Size, Pick>) -> Size? {
  for poem in 0..is_revealed.size {
    if is_revealed[poem] and after.get(poem) != before.get(poem) { return poem }
  }

  none
}

pub fn Meeting.replace_sheet(edit self, reader: Size, sheet: PickSheet) {
  require reader < @members.size
  require every poem, _ in sheet.picks { poem < @poems.size }
  require every poem, _ in sheet.remarks { sheet.picks.has(poem) }

  // After the shuffle, it's refused only for the allowances or a revealed poem's pick.
  claim succeeds
    == (@is_shuffled
      and sheet.picks.count((_, pick) => pick is :ordinary) <= @allowance.ordinary
      and sheet.picks.count((_, pick) => pick is :special) <= @allowance.special
      and every id, poem in @poems {
        poem.author is none or sheet.picks.get(id) == (old @members)[reader].picks.get(id)
      })

  claim if fails { identical(self, old self) }
  claim if succeeds {
    identical(
      @members[..],
      (old @members).with_item_at(reader, (old @members)[reader].holding(sheet)),
    )
  }

  claim identical(self, Meeting { ..old self, members: @members })

  if not @is_shuffled { fail Refusal.not_shuffled }
  if @revealed_poem_altered_by(reader, sheet) is not none { fail Refusal.already_revealed }
  replaced = Member { ..@members[reader], picks: sheet.picks, remarks: sheet.remarks }
  if Pick.all.any(kind => replaced.used(kind) > @allowance.limit(kind)) { fail Refusal.none_left }
  @members[reader] = replaced
}

// The same member, with just the sheet's picks and remarks.
pub spec fn Member.holding(self, sheet: PickSheet) -> Member {
  Member { ..self, picks: sheet.picks, remarks: sheet.remarks }
}
