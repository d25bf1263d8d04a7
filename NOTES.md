# Notes

## Open questions
None.

## What must always hold
1. Nothing gives me away. Before my poem's reveal, no warning, total, ordering, refusal or remark
   depends on who wrote it, or on who has claimed it. Outside a dialog, no message shows such a claim.
2. If I pick my own poem, that pick counts like any other until the poem's reveal. Then it's
   removed, and no other pick is.
3. Nobody has more ordinary or special picks than the meeting allows.
4. Every poem comes up for discussion once. A poem on which someone has had a turn is finished
   first. Otherwise, none comes up after a poem that was given fewer points.
5. Among a poem's admirers who are present, whoever has spoken least is invited first, and nobody
   who's present is left out. Nobody who's absent is invited.
6. The booklet credits each revealed poem to its author and to just those who picked it.
7. What the secretary has entered isn't lost, even if the program is killed. If it can't be saved,
   the screen says so. A run never writes over another run's meeting.
8. Taking back a turn changes no pick, author or other turn.
9. A typed pick or remark changes only the poem that I typed or moved to. If a pick can't be entered,
   I'm told until I dismiss it.
10. While sheet.txt or booklet.txt exists and isn't what `w` would write now, every page says so.
11. A paste of names, poems or a message goes in whole, as one change to undo, or changes nothing.
    Outside a dialog, no message is dropped without a word.
12. A message alters only its senders' picks, remarks and claims, and no pick on a revealed poem.
13. A remark belongs to a pick. While a poem is revealed, its author's own remark isn't counted,
    listed or printed.
14. A poem is revealed as a member's only if the secretary chose their name, or chose `(unclaimed)`
    and they alone had claimed it.

## Other rules
### Members and poems
- Names are compared apart from capitals and spaces, and so are poems. A saved meeting with two that
  match still opens, but their name fits no single member, and correcting either has to make them differ.
- A member can be added at any time, but removed only if they have no picks and no poem is revealed.
- The list of poems can be reopened only while there are no picks or reveals, and that forgets any turns.

### Picks and entries
- An allowance can't go below what someone has used. Unused picks, even an absent member's, only get a
  warning, which the Discussion page shows while no poem is revealed.
- A member has at most one pick for each poem. One that's removed at a reveal still uses up the
  allowance. To correct a revealed poem's picks or author, take its reveal back.
- The Picks page opens at the first reader who has no picks.
- A poem's number is just the digits 0 to 9, and may begin with zeros. Spaces and commas don't begin an
  entry, but a character with Alt does, as `?`. A paste that's blank, or is one line with a number and
  any spaces or commas around it, goes into the entry whole.
- Enter, Tab, an arrow, Page Up, Page Down, `u`, `d`, `c` or a message leaves an entry unfinished. So
  `7c` opens the remark on No. 7, and leaves a warning to dismiss. An entry that names no poem leaves
  none chosen, even if it's dropped or wholly taken back. Enter, an arrow, Page Up or Page Down then
  chooses the poem at the cursor, even at the table's edge, but undo and the other pages choose none.
- A failed entry has its reader's or sender's name as it was then, and undo neither removes it nor brings
  it back. A refused `x` is one too, and a pick that was made with the arrows shows its poem's number.

### Pastes
- A line ends at LF, CR, CR LF, VT, FF, NEL or Unicode's line or paragraph separator. A space is any of
  Unicode's, or a tab, and spaces at a line's ends are ignored.
- A preview that's refused stays open. A dialog with nowhere to type, such as a preview, ignores a paste,
  and in any other its line breaks become spaces.
- In a message, `From`, `Mine`, `o` and `s` have just those capitals. Spare commas and spaces around
  picks or numbers are ignored, but `3o7o`, `Mine ,` and `Mine,4` are refused. So are a colon with no
  remark, and a second remark on a poem, even the same one. A `From` line that names no single member is
  in nobody's sheet.
- A sheet has to repeat even a pick that a reveal removed, but it may change or drop the remarks on
  revealed poems.
- A message that's pasted before the shuffle, on the Picks, Discussion or Booklet page, is refused.
- Any member may claim any number of poems, even those that they pick. A message with a `Mine` line is
  always a change to undo, even if it alters nothing.
- While a poem with several claimants is revealed, the Discussion page names them, even if a name was
  chosen, and a message that claims it says so as it's entered.

### The discussion and the booklet
- A corrected pick may reorder the discussion, but a reveal never does. The booklet goes by the points
  that remain, with ties in the order of the discussion.
- Of admirers who have spoken equally often, the one who picked the fewest unrevealed poems is invited
  first, then a special pick, and then by the list of members. After the admirers, the others are
  invited in the same way. If a message reorders them, a member who was moved down to stays selected,
  and otherwise the first is.
- A pass doesn't count as speaking. The secretary can record someone who speaks out of turn, and can
  reveal a poem before everyone has had a turn. `t` offers all who have had one, absent or not, by the
  list of members.
- At a reveal, Enter takes the selected name, which is the closest to what was typed: the whole name,
  then whole words of it, then its beginning, then any part. In part of a name, any run of spaces counts
  as one. `(unclaimed)` is found by its beginning, with or without its brackets. If nothing is typed, or
  the closest are equally close, nobody is selected until Down selects the first name, or Up the last.
- A poem that's revealed as unclaimed keeps all its picks and remarks.

### Undo and files
- Undo goes back as far as the start of this run. There's no redo, so it asks before it takes back
  the shuffle.
- sheet.txt and booklet.txt change only at `w`, which replaces them. Each is read at the start and
  after its `w`, so an edit from outside goes unnoticed until then. One that can't be read counts as
  out of date.
- Quitting doesn't write a missing meeting.json for a meeting that's just like a new one.
- A failed save is tried again every 2 seconds. If it still fails at the end, the program prints the
  contents for meeting.json, and exits with 1, or by the signal that stopped it.
