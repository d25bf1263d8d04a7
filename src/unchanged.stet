// What it means for a change to leave a part of the meeting alone. Meeting's claims use these.
part of meeting

// No poem gains, loses or changes its author.
spec fn keeps_authors(before: Meeting, after: Meeting) -> Bool {
  every id in 0..max(before.poems.size, after.poems.size) {
    after.poems.get(id)?.author == before.poems.get(id)?.author
  }
}

// Everyone has the picks that they had, and a new member has none.
spec fn keeps_picks(before: Meeting, after: Meeting) -> Bool {
  after.members.size >= before.members.size and every id, member in after.members {
    if id < before.members.size {
      identical(member.picks, before.members[id].picks)
    } else {
      member.picks.is_empty()
    }
  }
}

// Everyone has the remarks that they had, and a new member has none.
spec fn keeps_remarks(before: Meeting, after: Meeting) -> Bool {
  after.members.size >= before.members.size and every id, member in after.members {
    if id < before.members.size {
      identical(member.remarks, before.members[id].remarks)
    } else {
      member.remarks.is_empty()
    }
  }
}

// No remark has come, gone or changed, but for this reader's on this poem.
spec fn keeps_other_remarks(before: Meeting, after: Meeting, poem: Size, reader: Size) -> Bool {
  after.members.size == before.members.size and every id, member in after.members {
    every other in 0..after.poems.size {
      (other == poem and id == reader)
        or member.remarks.get(other) == before.members[id].remarks.get(other)
    }
  }
}

// Everyone has had the turns that they'd had, and a new member has had none.
spec fn keeps_turns(before: Meeting, after: Meeting) -> Bool {
  after.members.size >= before.members.size and every id, member in after.members {
    if id < before.members.size {
      identical(member.turns, before.members[id].turns)
    } else {
      member.turns.is_empty()
    }
  }
}

// No claim has come or gone.
pub spec fn keeps_claims(before: Meeting, after: Meeting) -> Bool {
  identical(after.claims, before.claims)
}

// The same members are absent, and a new member is present.
spec fn keeps_absences(before: Meeting, after: Meeting) -> Bool {
  after.members.size >= before.members.size and every id, member in after.members {
    member.is_absent == (id < before.members.size and before.members[id].is_absent)
  }
}

// Picks and authors go by a member's position, so a name that moved would take another's credit.
spec fn keeps_names(before: Meeting, after: Meeting) -> Bool {
  after.members.size >= before.members.size
    and every id, member in before.members { after.members[id].name == member.name }
}

// Likewise, each number that's on the sheet still stands for the same words.
spec fn keeps_numbered_poems(before: Meeting, after: Meeting) -> Bool {
  not before.is_shuffled
    or (after.poems.size == before.poems.size
      and every id, poem in before.poems { after.poems[id].text == poem.text })
}
