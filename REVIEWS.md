# Reviews

## 2027-01-09, of 2046551
One bug, which needs the meeting's folder to be moved during a run. None in the picks, the orders, the
reveals or the booklet.

I read the code and ran the built program in a terminal. I tried messages with `Mine` lines, rival
claims, own picks, long remarks, odd names and poems, huge allowances, and pastes on the wrong page or
over a dialog. For saving, I tried a kill, a failing save, a second window, links, and a meeting.json
that was cut short, doubled, deleted or held impossible claims. 1,200 runs of random keys and pastes,
on screens from 1×1 up, gave no panic and no file that wouldn't open again. With 200 members and 3,000
poems, pasting them, a message from everyone and 20 reveals took 4 s.

Below, ⏎ is a line break in a paste, and the meeting has Ann Ito, Ben, Cho and 12 shuffled poems.

### Bug: once its folder is moved, a run saves over another run's work, with no warning
**Input.** Leave `tmp/main may` open. In a second terminal, run `mv may may.old` and `tmp/main may`,
and add the members Dev and Eve to the new meeting. Type `5o` in the first window, and quit both.

**Right answer.** Dev and Eve are kept, or a screen says that something isn't saved. NOTES.md says that
what's entered isn't lost (rule 7), and that only one run can have a meeting open.

**What it did.** Neither window warned. may/meeting.json had the old meeting, the new one was gone, and
may.old didn't have the pick.

Putting a copy in the folder's place does the same. With the first window open, run
`mv may may.old; cp -r may.old may`, and `tmp/main may` opens in a second. Type `7o` for Ben there, and
then `5o` for Ann Ito in the first. Each window shows its pick and exits with 0, but Ben's is lost.

### For the owner to decide
I saw each of these. They follow NOTES.md or may be deliberate, but could hurt someone.

1. **A claim can reach the screen before the reveal**, despite rule 1. Only a message's faulty line
   with the word "mine" is hidden, and the secretary knows whose message it was.
   - `From Ben⏎Mine⏎4, 9` is refused and quotes "4, 9". A wrapped `Mine 4,⏎9` quotes "9", and
     `My poems: 4, 9` and `4: mine` are quoted whole. `Mine 49`, a slip for `Mine 4 9`, gets "There's no
     poem 49."
   - A paste of one line, such as `From Ben 3o Mine 4, 9`, is shown whole as an entry.
   - A sound message that's pasted on the Members page, where its sender was just marked absent, is
     shown whole in the preview. So is one on the Poems page.
   - If the last save fails, the claims are printed with the rest of meeting.json.
2. **`un` may credit a member, and not mean `(unclaimed)`.** With a member named Una, paste
   `From Ben⏎Mine 1`, and reveal No. 1 with `un` and Enter. It's Una's. Without her, the same keys make
   it Ben's. `un` begins both words, but the bracket keeps that from counting as a tie. `(` is safe.
3. **Nothing says that a chosen name goes against a claim.** Paste `From Ben⏎Mine 2`, and reveal No. 2
   as Cho's. The name stands, as the ticket asks, but two members have now said that it's theirs, and
   the secretary is never told.
4. **Quitting forgets failed entries without asking.** Paste a message that's refused, press `q` and
   start again, and the warning is gone, though rule 9 says "until I dismiss it". The Booklet page
   doesn't show it either.
5. **A deleted meeting.json isn't written again on quitting.** Delete it during a run, and press `q`.
   The program exits with 0 and the meeting is gone, though it was on the screen.
6. **Some keys are passed over within a number.** `1`, then Shift-Right, Home or Ctrl-J, and then `2o`
   picks No. 12 with no warning. With plain Right, the `1` is kept as unfinished.
7. **`c` after a wrong number opens another poem's remark.** `1o13c` opens the remark on No. 1. The
   dialog's title says so, and the `13` is kept as unfinished.

## 2027-01-09, second review, of bd51c68
Two bugs, both in how typing is read. The code is the same as in the review above, so its findings stand.

That review's random runs looked for panics, so I checked answers. I wrote a model from NOTES.md, and
typed 500 random meetings into the built program, in three runs each, with picks, remarks, messages,
claims, absences, turns, reveals, taking back and undo. Every saved meeting and booklet matched it.

I also tried a paste that stalls for 12 s or isn't UTF-8, the same message twice, odd spaces in names,
a crowded 80×24 screen, closing the terminal, odd folder names, one meeting's folder inside another's,
a meeting.json that's empty, repeats a pick or links to another meeting's, and a folder or a pipe named
sheet.txt. Only what's below went wrong.

As above, ⏎ is a line break in a paste, and unless it's said otherwise, the meeting has Ann Ito, Ben,
Cho and 12 shuffled poems.

### Bug 1: where Backspace sends Ctrl-H, a corrected number picks the wrong poem, with no warning
**Input.** On the Picks page, type `1`, Backspace and `2o`, with Backspace sent as the byte 0x08. A VT100
or VT220 sends that, and many terminals have it as a setting. Pressing Ctrl-H shows it in any terminal.

**Right answer.** Ann Ito picks No. 2, or the entry fails. README.md says that Backspace takes back a
character, and rule 9 that a pick goes to just the poem that was typed, or else the secretary is told.

**What it did.** She picked No. 12, and no entry failed. The same key does delete in a dialog, so the
secretary has reason to trust it. With 0x7f she picks No. 2. This is close to gap 6 above, but those
keys are strays, and this one is the way to correct a number.

### Bug 2: at a reveal, a member's whole name doesn't find them if its spaces differ, and can credit another
**Input.** In a new meeting, paste and add the members `Ann Ito⏎Joann Ito⏎Ben`, with a no-break space
in Ann's name, as text from an email may have. It looks like any other space. Add a poem, shuffle, and
paste `From Ann Ito⏎1o` with a plain space, which is accepted as hers. Reveal No. 1 by typing `Ann Ito`
and Enter, and write the booklet.

**Right answer.** The poem is Ann's, and her own pick is removed. NOTES.md says that the whole name is
the closest, and both messages and the Members page take the two spellings for one name.

**What it did.** The dialog dropped Ann from its list and selected Joann. The booklet had "— Joann Ito"
and "Picked by Ann Ito". Two plain spaces in Ann's name do the same.

If no other name fits, the advice is wrong instead. With the member `山田 太郎`, type `山田　太郎`, with
the wide space of Japanese input. It says "Nobody has that name. Add an absent author on the Members
page." Adding it there is refused with "Another member has that name." The arrows still reach the member.

### For the owner to decide
I saw each of these. They follow NOTES.md or may be deliberate, but could hurt someone.

1. **A message that's pasted on the Discussion or Booklet page is dropped without a word.** Paste
   `From Ben⏎3o⏎Mine 1` there, and the screen doesn't change. No entry fails, and No. 1 is then revealed
   as unclaimed. The Discussion page is where the secretary will be when a late message comes.
2. **`u` after a repeated message undoes something else.** Paste `From Ben⏎3o`, type `5o` for Ann Ito,
   and paste the message again. It says "Entered the picks from Ben.", but `u` then removes Ann's pick,
   and says just "Undone." There's no redo.
3. **A dispute's warning can go while its poem stays unclaimed.** Ben and Cho both claim No. 1, and it's
   revealed as `(unclaimed)`. Cho then corrects the slip with `From Cho⏎Mine 2`. The warning goes, and
   nothing says that Ben's claim now stands alone. Nor does the Booklet page mention an open dispute.
4. **`x` after a wrong number clears another poem's pick and remark.** Give No. 1 a pick and a remark,
   and type `13o`, which is refused. The cursor is left on No. 1, so an `x` that's meant to clear the
   mistake removes both. `u` is the way back.
5. **A poem can't contain a slash.** The pasted line `open 24/7` is printed in the booklet as two lines,
   `open 24` and `7`, though the paste had line breaks of its own.
6. **The question before reopening doesn't say that claims will be forgotten.** It speaks only of
   sheets, and claims can't be seen, so the secretary may not think to ask for them again.
7. **Memory grows with every change in a run.** A whole discussion of 60 poems by 20 members took 86 MB.
   With 60 members, 300 poems, 10 turns on each and a remark of 300 characters on every pick, it took
   735 MB, and with remarks of 1,500 characters, 1.9 GB. Starting the program again frees it.
