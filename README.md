# The Haiku Circle's Tally

The secretary's table for an anonymous haiku meeting. It shuffles the poems, checks each member's
picks, orders the discussion, says whom to invite next, and writes a booklet. It shows nothing of who
wrote a poem until that poem's reveal, so the secretary can take part too.

    stet build
    tmp/main may-meeting

The folder keeps one meeting, which is saved after every change. Run the same command to carry on.

A run writes only in the folder that it opened, and follows it if it's renamed. If meeting.json is
deleted, it's written again at the next change, or on quitting. These limits remain:
- If the folder is deleted, or moved to another disk, the next change shows NOT SAVED. Quitting then
  prints the meeting, with its claims, and exits with 1. Save that text as meeting.json to carry on.
- A run doesn't notice if meeting.json is edited or replaced from outside. Its next change writes over
  that file, and if it quits without one, that file stays.
- If meeting.json is deleted, and the run is killed before it's written again, the meeting is lost.
- meeting.json may be a link only to a file in the folder, by a relative path with no `..` and no
  further link. Any other is refused.

## A meeting, page by page
Tab and Shift-Tab turn the page, `u` undoes a change, Esc closes a dialog and `q` quits.

| Page | What to do |
|-|-|
| Members | `a` adds names, one after another, until an empty one. `e` renames and `x` removes. `m` marks a member absent, or present again. `t` sets the title, and `o` and `s` the allowances of ordinary and special picks. |
| Poems | `a` adds poems, with `/` between their lines. `e` corrects and `x` removes. `s` shuffles and numbers them, and `w` writes sheet.txt for the members to choose from. `r` reopens the list for a late poem. |
| Picks | Type a poem's number, or use the arrows. Any character that isn't a command is part of the entry, but spaces and commas at its ends are ignored. Once an entry is begun, a key that has no use goes in as `?`. Backspace or Ctrl-H takes back a character, and Esc drops the entry. Then `o` is an ordinary pick (○, 1 point), `s` a special one (★, 2 points), and `x` clears it. Enter goes to the next reader. So `3o7o12s` and Enter is one member's sheet. `c` edits the remark of the pick at the cursor, and an empty one removes it. After an entry that names no poem, none is chosen until you type a number or move the cursor, so `o`, `s` and `x` fail and `c` opens nothing. An entry that's refused or left unfinished is counted here and on the Discussion page. The oldest is shown with its reason, until `d` dismisses it. |
| Discussion | Invite the member at the top, and press `s` if they spoke or `p` if they passed. Absent members aren't invited. `v` lists the poem's remarks, and the arrows scroll them. `t` takes back someone's turn on this poem. `r` asks who wrote the poem: type enough of the name to tell it from the others, or use the arrows. Enter then removes their own pick (× in the table). Then `n` goes to the next poem, or `b` takes the reveal back. Left and Right go to other poems. |
| Booklet | Shows the revealed poems with their authors, selectors and remarks. An author's own remark is left out. `w` writes booklet.txt. |

Every page says so while sheet.txt or booklet.txt isn't what `w` would write now.

## Pasting
A paste goes in whole, as one change to undo, or changes nothing.

Outside a dialog, these pastes are messages:
- On the Picks, Discussion and Booklet pages, any that has text, except a single number on the Picks page.
- On the Members and Poems pages, after the shuffle, one in which any line begins with `From` and a space.

Any other paste on the Members or Poems page shows a preview. Enter adds it, and Esc drops it. Each line
is a name. Blank lines separate poems, or after `l`, each line is a poem.

A message is entered or refused at once, and you stay on the same page and poem. It has a sheet from
each sender:

    From Ben
    3o 7o, 12s
    12s: Heard, not seen.
    Mine 4, 9

    From Ann Ito
    7o: So quiet.

Each sheet begins with `From` and a member's whole name. Each other line has picks, or one pick, a
colon and a remark, or `Mine` and the numbers of the sender's own poems. A sheet with picks replaces
all of that member's picks and remarks, so it has to repeat any picks on revealed poems. A message
that's refused is kept as a failed entry, which gives the line's number, whose sheet it's in and the
reason. It never quotes the line, and repeats no number but a pick's.

A sheet's `Mine` lines add up, and replace that member's earlier claims. `Mine` alone claims nothing,
and a sheet with no such line keeps the claims. When nobody speaks up for a poem, choose `(unclaimed)`,
and it's revealed as its claimant's. If several have claimed it, it stays unclaimed and the Discussion
page names them, so that you can take the reveal back and choose a name.

A claim that's entered isn't shown before its poem's reveal. But the message and meeting.json have it
in plain text, so don't read those if you're taking part. A paste that isn't taken as a message can
still show a claim. That's one in a dialog, a single number on the Picks page, or one on the Members or
Poems page that comes before the shuffle or has no `From` line. A dialog with nowhere to type ignores
a paste.

NOTES.md has the finer rules, such as how ties are broken.

## What's proved
The proofs are about the meeting and what's worked out from it. They don't rule out a crash or a hang.
That a key makes the right change, and that a page shows the right answer, is only tested. Undo puts
back an earlier meeting, so it isn't one of the changes below.

- **Anonymity.** Only a reveal adds an author. The discussion order, the next poem, the order of
  invitations and the warnings about picks left don't depend on authors or claims. Nor does whether a
  change is refused, or why. That covers the changes that src/changes.stet lists, and a test fails if
  one is missing. It doesn't cover what's shown of a paste (see "Pasting"). That a message's notice,
  its failed entry and its undo give nothing away is only tested.
- **Claims.** A name that's chosen at a reveal stands. With `(unclaimed)`, the poem becomes a member's
  if they alone have claimed it, and otherwise stays unclaimed. If several have claimed it, all of them
  are listed as rivals, but only once it's revealed. After the shuffle, a member can claim any poems,
  which changes no reveal and nobody else's claims. Reopening forgets every claim, removing a member
  forgets just theirs, and no other change alters one.
- **A change alters just what it's about.** Adding, renaming or removing a member, or correcting a
  poem, leaves every author and everyone else's picks, remarks, turns and absences as they were, and
  a renamed member keeps their own. Marking a member absent or present changes nothing else. A
  numbered poem keeps its number until the list is reopened or the shuffle is undone, and `u` alone
  never undoes the shuffle. A refused change alters nothing.
- **Duplicates.** A new or corrected name or poem is refused if it matches another. Otherwise it's
  refused only if it isn't one line of text, or is a new poem after the shuffle. That the match ignores
  just capitals and spaces is only tested.
- **Own picks.** Until a poem's reveal, its total counts every pick. Afterward it counts every pick
  but the author's, and the reveal changes no other poem or pick.
- **Allowances.** Nobody has more picks of either kind than the allowance. Between the shuffle and a
  poem's reveal, a pick within the allowance is always accepted, and changes no other pick.
- **Entries.** Entering a pick either puts it in the table or adds a failed entry, and touches no
  other poem or reader. An entry that's left unfinished is kept as failed, unless it's blank or was
  taken back. A failed entry stays until it's dismissed or the program ends, since it isn't saved.
  Entering, leaving or dropping an entry that names no poem leaves none chosen, and a pick then fails.
  Which poem an entry's keys name, what chooses one again, and which remark `c` opens, are only tested.
- **Pastes.** A pasted list adds all of its names or poems, in order, or none. A message goes in whole,
  or else changes nothing and adds one failed entry. One undo takes a paste back. A sheet with picks
  replaces its sender's picks and remarks, one with a `Mine` line replaces their claims, and nothing
  else changes. No sheet can go beyond an allowance, or alter a pick on a revealed poem. Which pastes are
  messages, how a paste is read, that a sound one is accepted, and which line is blamed in a refused
  one, are only tested.
- **Remarks.** Each belongs to a pick, stays when that changes kind and goes when it's cleared. A
  pick's remark can always be set or removed, which changes no pick and no other remark. The remarks
  that count for a poem are all of them until its reveal, and then all but the author's, by the list
  of members.
- **The discussion.** The shuffle loses no poem. The order has each poem once, by the points that were
  handed in, then by special picks, then by number. The next poem is the first unrevealed one in that
  order on which someone has had a turn, or if there's none, the first unrevealed one. The Discussion
  page opens at it. That `n` goes to it is only tested.
- **Invitations.** They list, once each, just those who are present and haven't had a turn on the
  poem. Admirers come first, and none comes after an admirer who has spoken more. Between the shuffle
  and the reveal, a member's first turn on a poem is always accepted, counts once if they spoke, and
  changes no pick and no other turn. Until the reveal it can always be taken back, which uncounts it
  and changes no pick, author or other turn.
- **The booklet.** The poems chosen for it are just the revealed ones, once each, with the most
  points first. The selectors chosen for each are just those who picked it, apart from its author.
  Its text has an entry for each of those poems, which has the poem's lines, is signed with the
  author's name and contains each selector's, and each remark that counts. That it names nobody else,
  has no other remark, puts each name and remark in the right place, and prints the right numbers,
  points and order, is only tested.
- **Out-of-date papers.** The warnings are worked out again whenever the meeting changes or a paper's
  file is read. That they're right, that the files are read at the right times, and that a warning
  tells nothing of a poem whose reveal was taken back, are only tested.
- **Saving.** After each autosave, the meeting has been saved or else there's a warning for the screen
  to show. When the screen closes, an unsaved meeting gets one more try. Before anything is saved, the
  folder has been locked, and any meeting in it has been read and opened. A run reserves one folder,
  and then writes only through an open folder, never by a path. That a change is saved before it's
  shown, that the lock is kept to the end, that a renamed folder is followed, that a deleted
  meeting.json is written again, and that the file reads back the same, are only tested. The limits at
  the top of this page apply.

## What's checked as a meeting is opened
meeting.json is refused, and left as it is, if it can't be read, is cut short, has a field that's
unknown or repeated, or breaks one of these rules. It's proved that no change can break them.
- Names, poems, remarks and the title are each one line of text, and no two members have the same name.
- Nobody has more picks than the allowance.
- Picks, turns, claims and authors come only after the shuffle, and belong to poems and members that exist.
- Each remark belongs to a pick.
- A shuffled meeting has a poem.

The file has no checksum, so damage that leaves a possible meeting, such as a changed word or a missing
pick, isn't noticed.

## What's only tested
- The screens and keys, and undo. Two meetings that differ only in their claims and in who wrote the
  revealed poems are given the same keys, and their screens and refusals are compared cell by cell.
  That leaves out only the booklet and the revealed poems' own rows, authors, rivals, points, selectors
  and remarks.
- Who is named as having picks left or as not yet heard, how many admirers are still to have a turn,
  how ties are broken in the invitations and the booklet, that the shuffle is even, which member a
  typed name finds at a reveal, how a poem is split into lines, and the layout of the sheet and the
  booklet.
- Saving through a kill, a power cut, a full or failing disk, a second window, and a folder that's
  moved or deleted.

The tests also include a model of the rules, and a meeting of 60 members and 300 poems typed and
pasted into the built program.
