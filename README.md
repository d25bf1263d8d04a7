# The Haiku Circle's Tally

The secretary's table for an anonymous haiku meeting. It shuffles the poems, checks each member's
picks, orders the discussion, says whom to invite next, and writes a booklet. It isn't told who wrote
a poem until that poem's reveal, so the secretary can take part too.

    stet build
    tmp/main may-meeting

The folder keeps one meeting, which is saved after every change. Run the same command to carry on.

## A meeting, page by page
Tab and Shift-Tab turn the page, `u` undoes a change, Esc closes a dialog and `q` quits.

| Page | What to do |
|-|-|
| Members | `a` adds names, one after another, until an empty one. `e` renames and `x` removes. `t` sets the title, and `o` and `s` the allowances of ordinary and special picks. |
| Poems | `a` adds poems, with `/` between their lines. `e` corrects and `x` removes. `s` shuffles and numbers them, and `w` writes sheet.txt for the members to choose from. `r` reopens the list for a late poem. |
| Picks | Type a poem's number or use the arrows. Then `o` is an ordinary pick (○, 1 point), `s` a special one (★, 2 points), and `x` clears it. Enter goes to the next reader. So `3o7o12s` and Enter is one member's sheet. |
| Discussion | Invite the member at the top, and press `s` if they spoke or `p` if they passed. `r` asks who wrote the poem, and removes their own pick (× in the table). Then `n` goes to the next poem, or `b` takes the reveal back. Left and Right go to other poems. |
| Booklet | Shows the revealed poems with their authors and selectors. `w` writes booklet.txt. |

NOTES.md has the finer rules, such as how ties are broken.

## What's proved
- Only a reveal adds an author. The discussion order, the order of invitations and the warnings
  about picks left are the same whoever wrote the poems.
- Until a poem's reveal, its total counts every pick. Afterward it counts every pick but the
  author's, and the reveal changes no other poem or pick.
- Nobody has more picks of either kind than the allowance. Between the shuffle and a poem's reveal, a
  pick within the allowance is always accepted, and changes no other pick.
- The shuffle loses no poem. The discussion order has each poem once, and none comes after a poem that
  was handed fewer points.
- The invitations for a poem include everyone who hasn't had a turn on it. Admirers come first, and
  none comes after an admirer who has spoken more.
- The poems chosen for the booklet are just the revealed ones, with the most points first. The
  selectors chosen for each are just those who picked it, apart from its author.

## What's only tested
The screens and keys, which poem is opened next, how ties are broken, that the shuffle is even, the
text of the sheet and the booklet, and saving and loading. The tests include a model of the rules, a
kill, a full disk, and a meeting of 60 members and 300 poems typed into the built program.

A saved meeting is checked against the allowances as it's read. One that's damaged is refused, and
left as it is.
