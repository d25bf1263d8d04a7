# Notes

## Open questions
- **When is the program told who wrote a poem?** SPEC.md says that poems are unsigned, so it's told
  only at the reveal, when the author speaks up. Nothing can leak before then, to the secretary or
  through the saved file. The price is that it can't check how many poems each member handed in.
- **How many picks, and what are they worth?** SPEC.md doesn't say. A new meeting allows each member
  4 ordinary picks and 1 special pick, and the secretary can change both. An ordinary pick is worth
  1 point and a special pick 2.
- **Is there one reveal, or one for each poem?** SPEC.md speaks of both. Each poem has its own, and
  the booklet holds the poems that have had theirs.

## What must always hold
1. Nothing gives me away. Before my poem's reveal, no warning, total or ordering depends on who
   wrote it.
2. If I pick my own poem, that pick counts like any other until the poem's reveal. Then it's
   removed, and no other pick is.
3. Nobody has more ordinary or special picks than the meeting allows.
4. Every poem comes up for discussion once, and never after a poem that was given fewer points.
5. Among a poem's admirers, whoever has spoken least is invited first, and nobody is left out.
6. The booklet credits each revealed poem to its author and to just those who picked it.
7. What the secretary has entered isn't lost, even if the program is killed. If it can't be saved,
   the screen says so.
