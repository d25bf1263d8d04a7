# The Haiku Circle's Tally

This is a terminal program for the secretary of an anonymous haiku meeting. Members hand in their poems
unsigned, pick their favorites from a shuffled list, and learn who wrote each poem only after they have
discussed it. The program shuffles the poems, checks each member's picks, orders the discussion, says
whom to invite to speak, and writes a booklet at the end. It shows nothing of who wrote a poem until
that poem's reveal, so the secretary can take part too.

## A first meeting
Build the program, and start it on a folder that's empty or doesn't exist yet.

    stet build
    tmp/main may

This meeting has three members and just one poem, so the shuffle can only make that poem No. 1. Type
what's shown as `code`, and press Enter and Tab where they're named.

| To do this | Press these keys | The screen then shows |
|-|-|-|
| Add the members. | `a` `Ann` Enter `Ben` Enter `Cho` Enter Enter | `Members (3)` |
| Add the poem. | Tab `a` `old pond / a frog jumps in / the sound of water` Enter Enter | `Poems (1)` |
| Shuffle, and write the sheet that members pick from. | `s` `w` | `Wrote sheet.txt` |
| Enter Ann's ordinary pick. | Tab `1o` | `Ann:  ○ 1` |
| Enter Ben's special pick. | Enter `1s` | `Ben:  ○ (4 left)  ★ 1` |
| Enter Cho's ordinary pick. | Enter `1o` | `Cho:  ○ 1` |
| Begin the discussion. | Tab | `Invite Ben` |
| Note that Ben, Ann and Cho spoke in turn. | `s` `s` `s` | `Everyone has had a turn` |
| Reveal that the poem is Ann's. | `r` `Ann` Enter | `The author's own ordinary pick is removed.` |
| Write the booklet. | Tab `w` | `Wrote booklet.txt` |

Press `q` to quit. Ann's pick of her own poem counted until the reveal, but it isn't in may/booklet.txt:

    Haiku Circle

    ----------------------------------------
    No. 1, 3 points

        old pond
        a frog jumps in
        the sound of water
            — Ann

    Special pick of Ben
    Picked by Cho

## Running a meeting
A folder keeps one meeting, which is saved in meeting.json after every change. Run the same command
again to carry on. Only one run can have a meeting open at a time. A run writes only in the folder that
it opened, and follows that folder if it's renamed. If meeting.json is deleted, it's written again at
the next change or on quitting.

There are five pages. Tab and Shift-Tab turn the page, `u` undoes a change, Esc closes a dialog and `q`
quits. Ctrl-C quits too, Ctrl-Z suspends the program and Ctrl-L redraws the screen. Every page warns you
while sheet.txt or booklet.txt isn't what `w` would write now.

### The Members page
Press `a` to add names, one after another, and end with an empty one. Add everyone who hands in a poem
or picks, even if they can't come. `e` renames the selected member, `x` removes them, and `m` marks
them absent or present again.

`t` sets the meeting's title. Each member may make 4 ordinary picks and 1 special pick, and `o` and `s`
change those allowances.

### The Poems page
Press `a` to add poems, with `/` between their lines. `e` corrects the selected poem, and `x` removes it.

When they're all in, `s` shuffles and numbers them, and `w` writes sheet.txt for the members to pick
from. After that a poem can still be corrected, but none can be added or removed unless you reopen the
list with `r`, which takes the numbers away.

### The Picks page
This page has a table of poems against readers. Choose a poem by typing its number, or with the arrows,
Page Up and Page Down. Then press one of these keys.

| Key | What it does |
|-|-|
| `o` | It enters an ordinary pick (○), which is worth 1 point. |
| `s` | It enters a special pick (★), which is worth 2 points. |
| `x` or Delete | It clears the pick. |
| `c` | It edits the pick's remark, which you can remove by erasing its text. |

Enter goes to the next reader. So `3o7o12s` and Enter is one member's whole sheet.

What you type before one of those keys is called an entry. Backspace or Ctrl-H takes back one of its
characters, and Esc drops it. A stray key spoils the entry and doesn't pick another poem, because any
character that isn't a command goes into it, and once it's begun, any key that has no use goes in as `?`.
Spaces and commas at its ends are ignored.

After an entry that names no poem, none is chosen until you type a number or move the cursor. Until
then, `o`, `s` and `x` fail, and `c` opens nothing.

An entry that's refused or left unfinished is kept as a failed entry, so you can type from a sheet
without watching the screen. This page and the Discussion page count the failed entries. This one shows
the oldest with its reason, until you dismiss it with `d`.

### The Discussion page
The poems come up in the order of their points. For each poem, invite the member at the top of the list,
and press `s` if they spoke or `p` if they passed. The poem's admirers, who are those who picked it, come
first, and of those, whoever has spoken least. Absent members aren't invited. `t` takes back someone's
turn on this poem, and `v` lists its remarks, which the arrows scroll.

Press `r` to ask who wrote the poem. Type enough of the name to tell it from the others, or use the
arrows, and choose `(unclaimed)` if nobody speaks up. Enter reveals the author and removes their own pick,
which the Picks page then shows as ×. Next, `n` goes on to the next poem, or `b` takes the reveal back.
Left and Right go to other poems.

### The Booklet page
This page shows the revealed poems, with their authors, their selectors (the members who picked them)
and those members' remarks. An author's remark on their own poem is left out. `w` writes booklet.txt.

## Pasting
A pasted list or message goes in whole, as one change to undo, or else it changes nothing.

### Lists of names or poems
Paste a list on the Members or Poems page to see a preview, which Enter adds and Esc drops. On the
Members page, each line is a name. On the Poems page, blank lines separate the poems, or if you press
`l`, each line is a poem.

### Messages
Members can send their picks and remarks in a message, and claim their own poems in it. A message has a
sheet from each sender:

    From Ben
    3o 7o, 12s
    12s: Heard, not seen.
    Mine 4, 9

    From Ann Ito
    7o: So quiet.

You can paste one on any page, outside a dialog. On the Picks, Discussion and Booklet pages, any paste
that has text is taken as a message, except a single number on the Picks page. On the Members and Poems
pages, a paste is a message if the poems are shuffled and any of its lines begins with `From` and a space.

Each sheet begins with `From` and a member's whole name. Each other line has picks, or one pick with a
colon and a remark, or `Mine` and the numbers of the sender's own poems. A sheet with picks replaces all
of that member's picks and remarks, so it has to repeat any picks on revealed poems.

A message is entered or refused at once, and you stay on the same page and poem. One that's refused is
kept as a failed entry, which gives the line's number, whose sheet it's in and the reason. It never
quotes the line, and repeats no number but a pick's.

### Claims
A sheet's `Mine` lines add up, and replace that member's earlier claims. `Mine` alone claims nothing,
and a sheet with no such line keeps the earlier claims. A claim isn't shown before its poem's reveal.

If you choose `(unclaimed)` for a poem that one member has claimed, it's revealed as theirs. If several
have claimed it, it stays unclaimed and the Discussion page names them, so that you can take the reveal
back and choose a name.

NOTES.md has the finer rules, such as how ties are broken.

## Limits
These limits are on entering a meeting.
- A poem can't contain a slash, since that always breaks the line.
- Quitting forgets the failed entries without asking.
- Repeating a message with no `Mine` line is no change, so `u` then undoes the change before it.
- Memory grows with each change, until the program is started again.

These are on claims.
- A message and meeting.json have the claims in plain text, so don't read those if you're taking part.
- A paste that isn't taken as a message can still show a claim. That's one in a dialog, a single number
  on the Picks page, or one on the Members or Poems page that comes before the shuffle or has no `From`
  line.
- Nothing says that a chosen name goes against a claim, that a dispute has ended, or that reopening the
  list forgets the claims.

These are on the folder and its files.
- If the folder is deleted, or moved to another disk, the next change shows NOT SAVED. Quitting then
  prints the meeting, with its claims, and exits with 1. Save that text as meeting.json to carry on.
- A run doesn't notice if meeting.json is edited or replaced from outside. Its next change writes over
  that file, and if it quits without one, that file stays.
- If meeting.json is deleted, and the run is killed before it's written again, the meeting is lost.
- meeting.json may be a link only to a file in the folder, by a relative path with no `..` and no
  further link. Any other link is refused.
- meeting.json has no checksum, so damage that leaves a possible meeting, such as a changed word or a
  missing pick, isn't noticed.

## What's checked as a meeting is opened
meeting.json is refused, and left as it is, if it can't be read, is cut short, has a field that's
unknown or repeated, or breaks one of these rules. It's proved that no change can break them.
- Names, poems, remarks and the title are each one line of text, and no two members have the same name.
- Nobody has more picks than the allowance.
- Picks, turns, claims and authors come only after the shuffle, and belong to poems and members that exist.
- Each remark belongs to a pick.
- A shuffled meeting has a poem.

## What's proved
`stet prove` proves the following for every meeting. The proofs are about the meeting and what's worked
out from it, and not about the keys or the screen. They don't rule out a crash or a hang. Undo puts back
an earlier meeting, so it isn't one of the changes below.

- **Anonymity.** Only a reveal adds an author. The discussion order, the next poem, the order of
  invitations and the warnings about picks left don't depend on authors or claims. Nor does whether a
  change is refused, or why. That covers the changes that src/changes.stet lists, and a test fails if
  one is missing. It doesn't cover what's shown of a paste.
- **Claims.** A name that's chosen at a reveal stands. With `(unclaimed)`, the poem becomes a member's
  if they alone have claimed it, and otherwise stays unclaimed. If several have claimed it, all of them
  are listed as rivals, but only once it's revealed. After the shuffle, a member can claim any poems,
  which changes no reveal and nobody else's claims. Reopening forgets every claim, removing a member
  forgets just theirs, and no other change alters one.
- **A change alters just what it's about.** Adding, renaming or removing a member, or correcting a
  poem, leaves every author and everyone else's picks, remarks, turns and absences as they were, and
  a renamed member keeps their own. Marking a member absent or present changes nothing else. A
  numbered poem keeps its number until the list is reopened or the shuffle is undone, and `u` alone
  never undoes the shuffle. A refused change alters nothing.
- **Duplicates.** A new or corrected name or poem is refused if it matches another. Otherwise it's
  refused only if it isn't one line of text, or is a new poem after the shuffle.
- **Own picks.** Until a poem's reveal, its total counts every pick. Afterward it counts every pick
  but the author's, and the reveal changes no other poem or pick.
- **Allowances.** Nobody has more picks of either kind than the allowance. Between the shuffle and a
  poem's reveal, a pick within the allowance is always accepted, and changes no other pick.
- **Entries.** Entering a pick either puts it in the table or adds a failed entry, and touches no
  other poem or reader. An entry that's left unfinished is kept as failed, unless it's blank or was
  taken back. A failed entry stays until it's dismissed or the program ends. Entering, leaving or
  dropping an entry that names no poem leaves none chosen, and a pick then fails.
- **Pastes.** A pasted list adds all of its names or poems, in order, or none. A message goes in whole,
  or else changes nothing and adds one failed entry. If a paste changes the meeting, one undo takes it
  back. A sheet with picks replaces its sender's picks and remarks, one with a `Mine` line replaces
  their claims, and nothing else changes. No sheet can go beyond an allowance, or alter a pick on a
  revealed poem.
- **Remarks.** Each belongs to a pick, stays when that changes kind and goes when it's cleared. A
  pick's remark can always be set or removed, which changes no pick and no other remark. The remarks
  that count for a poem are all of them until its reveal, and then all but the author's, by the list
  of members.
- **The discussion.** The shuffle loses no poem. The order has each poem once, by the points that were
  handed in, then by special picks, then by number. The next poem is the first unrevealed one in that
  order on which someone has had a turn, or if there's none, the first unrevealed one. The Discussion
  page opens at it.
- **Invitations.** They list, once each, just those who are present and haven't had a turn on the
  poem. Admirers come first, and none comes after an admirer who has spoken more. Between the shuffle
  and the reveal, a member's first turn on a poem is always accepted, counts once if they spoke, and
  changes no pick and no other turn. Until the reveal it can always be taken back, which uncounts it
  and changes no pick, author or other turn.
- **The booklet.** The poems chosen for it are just the revealed ones, once each, with the most
  points first. The selectors chosen for each are just those who picked it, apart from its author.
  Its text has an entry for each of those poems, which has the poem's lines, is signed with the
  author's name and contains each selector's, and each remark that counts.
- **Out-of-date papers.** The warnings are worked out again whenever the meeting changes or a paper's
  file is read.
- **Saving.** After each autosave, the meeting has been saved or else there's a warning for the screen
  to show. When the screen closes, an unsaved meeting gets one more try. Before anything is saved, the
  folder has been locked, and any meeting in it has been read and opened. A run reserves one folder,
  and then writes only through an open folder, never by a path.

## What's only tested
`stet test --scripts` tests the rest. Its tests include a model of the rules, the first meeting above,
and a meeting of 60 members and 300 poems that's typed and pasted into the built program.

- **The keys and the screen.** It's only tested that a key makes the right change, that a page shows
  the right answer, and that undo works as it should.
- **Anonymity on the screen.** Two meetings that differ only in their claims and in who wrote the
  revealed poems are given the same keys, and their screens and refusals are compared cell by cell.
  That leaves out only the booklet and the revealed poems' own rows, authors, rivals, points, selectors
  and remarks. Such tests also check that a message's notice, its failed entry and its undo give nothing
  away, and that a warning about a paper tells nothing of a poem whose reveal was taken back.
- **Names and poems.** Tests check that the match for duplicates ignores just capitals and spaces, which
  member a typed name finds at a reveal, how a poem is split into lines, and that the shuffle is even.
- **Entries.** Tests check which poem an entry's keys name, what chooses a poem again, and which remark
  `c` opens.
- **Pastes.** Tests check which pastes are messages, how a paste is read, that a sound one is accepted,
  and which line is blamed in a refused one.
- **The discussion.** Tests check that `n` goes to the next poem, how ties are broken in the
  invitations, who is named as having picks left or as not yet heard, and how many admirers are still to
  have a turn.
- **The papers.** Tests check the layout of the sheet and the booklet. They check that a booklet's entry
  names nobody else, has no other remark and puts each name and remark in the right place, and that the
  numbers, the points and the order are printed correctly, ties included. They also check that the
  out-of-date warnings are right, and that the files are read at the right times.
- **Saving.** Tests check that a change is saved before it's shown, that the file reads back the same,
  that the lock is kept to the end, and that a deleted meeting.json is written again. They try a kill, a
  power cut, a full or failing disk, a second window, and a folder that's moved or deleted.
