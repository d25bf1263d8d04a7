# Reviews

## 2027-01-09, of 2046551
One bug, which needs the meeting's folder to be moved during a run. None in the picks, the orders, the
reveals or the booklet.

I read the code and ran the built program in a terminal. I tried messages with `Mine` lines, rival
claims, own picks, long remarks, odd names and poems, huge allowances, and pastes on the wrong page or
over a dialog. For saving, I tried a kill, a failing save, a second window, links, and a meeting.json
that was cut short, doubled, deleted or held impossible claims. 1,200 runs of random keys and pastes,
on screens from 1×1 up, gave no panic and no file that wouldn't open again. With 200 members and 3,000
poems, pasting them, a message from everyone and 20 reveals took 4 s.

Below, ⏎ is a line break in a paste, and the meeting has Ann Ito, Ben, Cho and 12 shuffled poems.

### Bug: once its folder is moved, a run saves over another run's work, with no warning
**Input.** Leave `tmp/main may` open. In a second terminal, run `mv may may.old` and `tmp/main may`,
and add the members Dev and Eve to the new meeting. Type `5o` in the first window, and quit both.

**Right answer.** Dev and Eve are kept, or a screen says that something isn't saved. NOTES.md says that
what's entered isn't lost (rule 7), and that only one run can have a meeting open.

**What it did.** Neither window warned. may/meeting.json had the old meeting, the new one was gone, and
may.old didn't have the pick.

Putting a copy in the folder's place does the same. With the first window open, run
`mv may may.old; cp -r may.old may`, and `tmp/main may` opens in a second. Type `7o` for Ben there, and
then `5o` for Ann Ito in the first. Each window shows its pick and exits with 0, but Ben's is lost.

### For the owner to decide
I saw each of these. They follow NOTES.md or may be deliberate, but could hurt someone.

1. **A claim can reach the screen before the reveal**, despite rule 1. Only a message's faulty line
   with the word "mine" is hidden, and the secretary knows whose message it was.
   - `From Ben⏎Mine⏎4, 9` is refused and quotes "4, 9". A wrapped `Mine 4,⏎9` quotes "9", and
     `My poems: 4, 9` and `4: mine` are quoted whole. `Mine 49`, a slip for `Mine 4 9`, gets "There's no
     poem 49."
   - A paste of one line, such as `From Ben 3o Mine 4, 9`, is shown whole as an entry.
   - A sound message that's pasted on the Members page, where its sender was just marked absent, is
     shown whole in the preview. So is one on the Poems page.
   - If the last save fails, the claims are printed with the rest of meeting.json.
2. **`un` may credit a member, and not mean `(unclaimed)`.** With a member named Una, paste
   `From Ben⏎Mine 1`, and reveal No. 1 with `un` and Enter. It's Una's. Without her, the same keys make
   it Ben's. `un` begins both words, but the bracket keeps that from counting as a tie. `(` is safe.
3. **Nothing says that a chosen name goes against a claim.** Paste `From Ben⏎Mine 2`, and reveal No. 2
   as Cho's. The name stands, as the ticket asks, but two members have now said that it's theirs, and
   the secretary is never told.
4. **Quitting forgets failed entries without asking.** Paste a message that's refused, press `q` and
   start again, and the warning is gone, though rule 9 says "until I dismiss it". The Booklet page
   doesn't show it either.
5. **A deleted meeting.json isn't written again on quitting.** Delete it during a run, and press `q`.
   The program exits with 0 and the meeting is gone, though it was on the screen.
6. **Some keys are passed over within a number.** `1`, then Shift-Right, Home or Ctrl-J, and then `2o`
   picks No. 12 with no warning. With plain Right, the `1` is kept as unfinished.
7. **`c` after a wrong number opens another poem's remark.** `1o13c` opens the remark on No. 1. The
   dialog's title says so, and the `13` is kept as unfinished.
