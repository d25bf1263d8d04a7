# Notes

## Open questions
None.

## What must always hold
1. Nothing gives me away. Before my poem's reveal, no warning, total, ordering, refusal or remark
   depends on who wrote it, or on who has claimed it.
2. If I pick my own poem, that pick counts like any other until the poem's reveal. Then it's
   removed, and no other pick is.
3. Nobody has more ordinary or special picks than the meeting allows.
4. Every poem comes up for discussion once. A poem on which someone has had a turn is finished
   first. Otherwise, none comes up after a poem that was given fewer points.
5. Among a poem's admirers who are present, whoever has spoken least is invited first, and nobody
   who's present is left out. Nobody who's absent is invited.
6. The booklet credits each revealed poem to its author and to just those who picked it.
7. What the secretary has entered isn't lost, even if the program is killed. If it can't be saved,
   the screen says so.
8. Taking back a turn changes no pick, author or other turn.
9. A typed pick or remark changes only the poem that I typed or moved to. If a pick can't be entered,
   I'm told until I dismiss it.
10. While sheet.txt or booklet.txt exists and isn't what `w` would write now, every page says so.
11. A paste of names, poems or a message goes in whole, as one change to undo, or changes nothing.
12. A message alters only its senders' picks, remarks and claims, and no pick on a revealed poem.
13. A remark belongs to a pick. While a poem is revealed, its author's own remark isn't counted,
    listed or printed.
14. A poem is revealed as a member's only if the secretary chose their name, or chose `(unclaimed)`
    and they alone had claimed it.
15. Outside a dialog, no message shows who claims an unrevealed poem, or is dropped without a word.
16. A run never writes over another run's meeting.

## Other rules
- A new meeting allows each member 4 ordinary picks and 1 special pick.
- A pick beyond the allowance is refused, and an allowance can't go below what someone has used.
  Unused picks only get a warning, which the Discussion page shows until the first reveal. It names
  absent members too.
- A member has at most one pick for each poem. One that's removed at a reveal still uses up the
  allowance, and isn't mentioned in the booklet.
- The discussion goes by the points as they were handed in, so a reveal never reorders it. A tie goes
  to more special picks, and then to the lower number. The booklet goes by the points that remain,
  with ties in the order of the discussion.
- A poem's picks can be corrected until its reveal. That may reorder the discussion, but a poem on
  which someone has had a turn stays the next one. To correct a revealed poem's picks or author,
  take its reveal back.
- Of admirers who have spoken equally often, the one who picked the fewest unrevealed poems is invited
  first, then a special pick, and then by the list of members. After the admirers, the others are
  invited in the same way.
- Each member has one turn on a poem. A pass doesn't count as speaking. The secretary can record
  someone who speaks out of turn, and can reveal a poem before everyone has had a turn.
- Until a poem's reveal, any turn on it can be taken back, as if it had never been recorded. Those
  who have had one are offered in the order of the list of members.
- Each poem has its own reveal, and the booklet holds the poems that have had theirs. The program
  doesn't check how many poems each member handed in or claims.
- An author is a member, so one who didn't come has to be added too. A poem that nobody claims is
  revealed as unclaimed, and keeps all its picks and remarks.
- An absent member keeps their picks, remarks and earlier turns, and such a turn can be taken back.
- At a reveal, Enter takes the selected name, which is the closest to what was typed: the whole name,
  then whole words of it, then its beginning, then any part. If nothing is typed, or the closest are
  equally close, nobody is selected until Down selects the first name, or Up the last.
- There, a whole name is matched as in a message, apart from capitals and spaces. In part of a name, any
  run of spaces counts as one. `(unclaimed)` is found by its beginning, with or without its brackets.
- A new or corrected name or poem has to differ from the others by more than capitals and spaces.
  A saved meeting that has such twins still opens, and correcting either has to make them differ.
- A member can be added at any time, but removed only if they have no picks and no poem is revealed.
- A poem's number is just the digits 0 to 9, and may begin with zeros. A paste that's blank, or is
  one line with just such digits and any spaces or commas around them, goes into the entry whole. A
  character with Alt goes in as `?`, even if no entry is begun. Spaces and commas don't begin one.
  Ctrl-C, Ctrl-Z and Ctrl-L quit, suspend and redraw even within an entry.
- An entry that names no poem leaves none chosen, even if it's dropped or wholly taken back. Any arrow,
  Page Up, Page Down or Enter on the Picks page chooses the poem where it leaves the cursor, even at
  the table's edge. Undo and the other pages choose none.
- An entry that's left by Enter, Tab, an arrow, Page Up, Page Down, `u`, `d`, `c` or a message is kept
  as unfinished. So `7c` opens the remark on No. 7, and leaves a warning to dismiss.
- In a paste, a line ends at LF, CR, CR LF, VT, FF, NEL or Unicode's line or paragraph separator. A
  space is any of Unicode's, or a tab.
- Spaces before a line's `From` don't stop a paste from being a message.
- If a message reorders the invitations, a member who was moved down to stays selected. Otherwise the
  first is.
- A preview that's refused stays open. A paste while a preview is open is ignored.
- In a message, `From`, `o` and `s` have just those capitals, and `3o7o` isn't two picks. Spare commas
  and spaces between or around picks are ignored. A colon needs a remark after it, and a second remark
  on a poem is refused even if it's the same. A name that fits two twins names no single member.
- A sheet with picks has to repeat its sender's picks on revealed poems, even one that the reveal
  removed. It may change or drop their remarks.
- `Mine` has just that capital. Spare commas around its numbers are ignored, but `Mine ,` and `Mine,4`
  are refused. Its sender needn't be absent, and may pick a poem that they claim.
- A claim on a revealed poem is kept, and leaves the reveal as it is. Taking back a reveal keeps the
  claims. Reopening the list forgets them all, and removing a member forgets theirs.
- Rival claims are told no sooner than the reveal. While a poem is revealed, the Discussion page names
  its claimants if it has several, even if a name was chosen. A message that claims such a poem says so
  as it's entered.
- A message with a `Mine` line is always a change to undo, even if it alters nothing.
- A `From` line that names no single member is in nobody's sheet. A refused message has its sender's
  name as it was then.
- A message that's pasted before the shuffle, on the Picks, Discussion or Booklet page, is refused, and
  kept as a failed entry like any other.
- Failed entries aren't saved, and undo neither removes them nor brings them back. Each has its
  reader's name as it was then. A refused `x` is kept too, and a pick that was made with the arrows
  is shown with its poem's number.
- The Picks page opens at the first reader who has no picks.
- Only `/` breaks a poem's lines. Line breaks that are pasted into a dialog become spaces.
- Poems can be added or removed only before the shuffle, but corrected at any time. The list can be
  reopened only while there are no picks or reveals, and that forgets any turns.
- sheet.txt and booklet.txt change only at `w`, which replaces them. Each is read at the start and
  after its `w`, so an edit from outside goes unnoticed until then. One that can't be read counts as
  out of date.
- Undo goes back as far as the start of this run. There's no redo, so it asks before it takes back
  the shuffle.
- Quitting doesn't write a missing meeting.json for a meeting that's just like a new one.
- Only one run can have a meeting open. A failed save is tried again every 2 seconds. If it still
  fails at the end, the program prints the contents for meeting.json, and exits with 1, or by the
  signal that stopped it.
