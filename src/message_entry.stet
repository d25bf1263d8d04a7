// Enters a pasted message. It goes in whole, as one change to undo, or changes nothing.
part of app

// Returns true if this paste, made outside a dialog, is a message on the page that's open. A
// message may claim poems, so it mustn't be shown as a list or an entry.
pub fn App.is_message(self, paste: Str) -> Bool {
  match @cursor.page {
    :members | :poems => @circle.is_shuffled and messages.has_from_line(paste)
    :picks => match pasted.lines_of_text(paste) {
      [] => false
      [line] => not messages.is_number(trimmed(line))
      else => true
    }
    :discussion | :booklet => not pasted.lines_of_text(paste).is_empty()
  }
}

// Enters every sheet in the message, or else none, and keeps it as one failed entry.
pub fn App.enter_message(edit self, paste: Str) {
  spec unfinished = if trimmed(old @entry).is_empty() { 0 } else { 1 }
  spec failures_before = old @failed_entries.size + unfinished

  // Its sheets are in the table, or else nothing has changed and there's one more failed entry.
  claim if @failed_entries.size == failures_before {
    any messages.read(_, _, _) returned sent { has_entered(old @circle, @circle, sent) }
  } else {
    @failed_entries.size == failures_before + 1 and identical(@circle, old @circle)
  }

  claim @is_one_change_from(old self)

  @leave_entry()
  prove @failed_entries.size == failures_before and identical(@circle, old @circle)
  sheets = messages.read(paste, @circle.members, @circle.poems.size) catch refused {
    return @refuse_message(refused)
  }

  changed = with_sheets(@circle, sheets) catch refused { return @refuse_message(refused) }
  proof entered_already(@circle, changed, sheets)
  speaker = @speaker_moved_to()

  // If claims that were only repeated left nothing to undo, u would tell what had been claimed.
  @commit(changed, is_secret: sheets.any((_, sent) => sent.claims is not none))
  @notice = entered_notice(@circle, sheets)
  if speaker is some(member) { @select_speaker(member) }
}

// A message can reorder the invitations. If the secretary has moved down to someone, that member
// stays selected, so that their turn doesn't go to another.
fn App.speaker_moved_to(self) -> Size? {
  if @cursor.page != :discussion or @cursor.speaker == 0 { return none }
  invitations.queue(@circle, @cursor.poem).get(@cursor.speaker)
}

fn App.select_speaker(edit self, member: Size) {
  if invitations.queue(@circle, @cursor.poem).find(member) is some(row) { @cursor.speaker = row }
}

fn App.refuse_message(edit self, take refused: RefusedMessage) {
  @notice = refusal_notice(@cursor.page)
  @failed_entries.push(:message(refused))
}

fn with_sheets(circle: Meeting, sheets: Map<Size, SentSheet>) -> Meeting {
  claim if succeeds { has_entered(circle, result, sheets) }
  claim if succeeds { identical(result, circle) or Change.apply called }

  var changed = copy circle
  for reader, sent in sheets {
    invariant identical(changed, circle) or Change.apply called
    invariant has_same_settings(circle, changed) and changed.poems == circle.poems
    invariant changed.members.size == circle.members.size
    invariant every id, member in circle.members {
      identical(
        changed.members[id],
        if sheets.has(id) and not _rest.has(id) {
          after_sending(member, sheets[id])
        } else {
          member
        },
      )
    }

    invariant every id in 0..circle.members.size {
      every poem in 0..circle.poems.size {
        changed.has_claimed(id, poem)
          == if sheets.has(id) and not _rest.has(id) and sheets[id].claims is some(poems) {
            poems.has(poem)
          } else {
            circle.has_claimed(id, poem)
          }
      }
    }

    {
      if not sent.sheet.picks.is_empty() {
        Change.replace_sheet(reader, sent.sheet).apply(edit changed)
      }

      if sent.claims is some(poems) { Change.replace_claims(reader, poems).apply(edit changed) }
    } catch refusal {
      fail sent.blame(circle, reader, refusal)
    }
  }

  changed
}

// A sheet with no picks leaves its sender's picks and remarks alone.
spec fn after_sending(member: Member, sent: SentSheet) -> Member {
  if sent.sheet.picks.is_empty() { member } else { member.holding(sent.sheet) }
}

// Each sender has just their sheet's picks and remarks, if it has picks, and just its claims, if it
// has a Mine line. The rest of the meeting is as it was.
spec fn has_entered(before: Meeting, after: Meeting, sheets: Map<Size, SentSheet>) -> Bool {
  has_same_settings(before, after)
    and after.poems == before.poems
    and after.members.size == before.members.size
    and (every id, member in before.members {
      after.members[id]
        == if sheets.get(id) is some(sent) { after_sending(member, sent) } else { member }
    })
    and every id in 0..before.members.size {
      every poem in 0..before.poems.size {
        after.has_claimed(id, poem)
          == if sheets.get(id) is some(sent) and sent.claims is some(poems) {
            poems.has(poem)
          } else {
            before.has_claimed(id, poem)
          }
      }
    }
}

// A message may only repeat what's in the table, and then commit keeps the meeting that it has.
proof fn entered_already(before: Meeting, after: Meeting, sheets: Map<Size, SentSheet>) {
  require has_entered(before, after, sheets)

  claim if after == before { has_entered(before, before, sheets) }
}
