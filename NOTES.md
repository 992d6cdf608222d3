# Notes
README.md explains the words that these rules use, such as *gap*, *copies* and *proposal*.

## Open questions
There are none.

## Rules that must always hold

**The drawing**
1. A gap and its copies always show the same choice, and are together in one family's section or in
   nobody's.
2. A gap changes only when someone in the family that has it saves that change, or agrees to the very
   proposal that makes it. So nobody can alter a gap that's in no section.
3. No family's work is undone without its say, however out of date a screen was. A family's *work* is
   each gap that it has left different from how it found it, by a save or by a proposal. Such a gap
   stays in its section for as long as the family is in the kolam.
4. The loop count is exact.
5. A suggested join lowers the count when it's made alone, copies included. There's always a join or
   a detour to show until the line is whole, and families who follow their suggestions reach one
   line, whichever family goes next.
6. A save is all or nothing. One that was shown to lower the count does lower it, and any other may
   add loops, but no more than were shown. One whose changes have all been saved already is accepted,
   and does nothing.
7. Once a kolam is one line, nobody can break it.
8. A kolam's grid and symmetry never change, and only a grid that can become one line is accepted.

**Who may see and do what**

| Person | May see | May do |
|-|-|-|
| A visitor | The welcome page | Create an account, and sign in |
| Anyone signed in | With a family's link, the names of that family, its kolam and its organizer | Start a kolam, which they then organize, and join a family by its link |
| A family's member | The whole kolam, its families and their members' names, its history, its open proposals, and how their family's last one ended, until it sends another | Alter their family's section, send, answer and end proposals for their family, and leave |
| A kolam's organizer | All that every member sees, and the families' links | Rename or delete the kolam, add, rename and remove families, give out sections, replace a link, remove a member, and end a proposal. To draw, they have to join a family, as anyone does |
| The site's staff and admins | Everyone's email address, and no kolam that they aren't part of | Invite and disable accounts |

9. Someone who isn't part of a kolam can't see it or its proposals, or tell that it exists.
10. A person is in at most one family in each kolam, and nobody else can put them in one.
11. Joining a family takes its current link. That works for any number of people, even one who has
    left by themselves, until the organizer replaces it or removes one of that family's members.
    Someone who is removed can't get back in with that old link, but can still use another family's.
12. The history has each change, with who really saved it and what it did to the count. It's never
    rewritten, and stays whole however long it grows. A proposal has one entry, which names its sender
    and who agreed for each family. A take-back has one too, in the name of whoever pressed it, which
    says whose save it took back, naming the person and the family just as that save's entry does.

**Proposals**

A proposal *needs* each family whose section it changes.

13. A proposal is saved whole and once, or not at all. The last agreement saves it, and it then
    lowers the count, or keeps a finished line whole.
14. Any one member answers for their family, and nobody answers for another. Sending counts as
    agreeing. A family's agreement is that of the first member to give it, and the family can still
    say no afterward. An answer to a proposal that has ended alters nothing, and the person is told so.
15. A family has one open proposal at most, which can't be edited.
16. An open proposal never holds up a save or the organizer. It's *spoiled*, and lapses for good, as
    soon as:
    - one of its gaps is altered, or changes hands;
    - it was sent to lower the count and no longer would, or to keep one line and no longer would;
    - the sender's family or a needed one is removed;
    - the organizer removes a member who sent it or agreed to it, or the family that they've since
      moved to.

    Any other change leaves it open with its agreements, as when that member leaves by themselves.

**Taking back**

17. A save is taken back all at once or not at all. Each gap that its entry changed goes back to what
    it was just before that save, and no other gap changes. One that's already as it was is left
    alone, whoever has it now.
18. Any member of the family that an entry was saved for can take it back, and nobody else. An entry
    stays its family's through a change of name or of members, and isn't a later family's that has the
    same name. A proposal's entry is its sender's family's. Entries from before the server kept their
    family can't be taken back.
19. A double press, or a reply that's lost, takes it back only once. Someone who presses when nothing
    is left is told so, and adds no entry.
20. A take-back is a save, so the rules above hold for it, and it can be taken back in its turn. It's
    refused, with the reason, if it would alter a gap that isn't in the family's section now, break a
    finished line, or do worse to the count than was shown. So a family can't take back just its own
    part of a proposal.

**What people are shown**

21. A printout or a download is the whole of the drawing that's on the screen, with its unsaved
    changes, or as a preview or the replay shows it. On the Families screen, that's the saved one. A
    download has the same colors, and saves nothing. A printout takes one sheet of A4 or US Letter,
    either way up, under its title and without the site's top bar, and the kolam is at least 12 cm
    along its longer side.
22. No two people in a kolam or its history are shown by the same name, and what a person is called
    there stays theirs through leaving, rejoining, changing family and restarts. Whoever was part of
    it first keeps their plain name, and the organizer counts as first. A later person whose name
    matches gets the lowest free number from 2 up, even if that makes "Ila (2) (2)". Nobody is refused,
    and no account's name changes. In a kolam from before names were numbered, the order after the
    organizer goes by the history.
23. An unsaved change is dropped if its gap changes hands, but never without its maker being told. In
    a proposal that's being made it stays, and is dropped if that's canceled. The notice says how many
    were dropped, and stays until it's dismissed, or the person presses any gap, saves, discards or
    leaves the screen. A change that's in the saved drawing by the time that the screen hears of the
    handover isn't counted, whoever saved it.

## Other rules

**Kolams and sections**
- A kolam starts as plain rings or as a tangle that the organizer previews, and never as one line.
- A person can join any number of kolams.
- A kolam's families have different names, which match as people's do. One that's added later has no
  section until the organizer gives it one.
- Sharing out again skips the gaps that have a family's work, so it may be uneven, or leave a family
  with none. A gap that was given out before the server kept how it was found counts as work once
  that kolam has any save.
- A removed family's gaps become nobody's, and what it drew stays. They may then go to another
  family, which may alter them.

**Drawing**
- Changes are seen only by the person who is trying them, until they save. Unsaved ones don't
  outlast the screen, which asks before it's left.
- A gap can be pressed while a save is on its way, and that becomes the next unsaved change. Discard
  waits for the save's answer.
- The longest loop is white. Colors go by length, so they may change as loops join. The families'
  colors come from the loops' first 16.

**Suggestions**
- A join that leads to a dead end is left out while any other join leaves fewer loops, whether that's
  in a family's section or in nobody's. It can still be pressed and saved. The rest are the *open*
  joins, and "Joins open now" counts only those.
- Suggestions go by what's on the screen, including unsaved changes. A family is shown its four best
  open joins, or the other families' if it has none. On the largest grid too, a press is answered
  without a noticeable wait.
- A detour isn't a join. Only its last step has to leave fewer loops than there are now, and its
  steps may be in different sections. It's worked out afresh after each step, so it starts with one
  that leaves the count alone, or with one whose loops the next step more than wins back.
- The suggestions' numbers on the board can be read without zooming, on every grid and on a phone.

**Proposals**
- A proposal starts from the unsaved changes, or from a detour in one press, and is private until
  it's sent. Sending it clears them. Canceling keeps those that are in the family's own section.
- A proposal must change a gap of another family's, and none that's in nobody's section. It must
  lower the saved count or, if the kolam is finished, keep one line. That goes by the kolam as it is
  when the proposal arrives, and a change that has been saved by then is left out.
- Everyone in a kolam sees who sent each open proposal, who has agreed, who is awaited, and what it
  would do to the count now. An awaited family is told so in "Your kolams", and at the top of the
  Draw screen.
- A preview shows a proposal on the saved drawing, with the family's own gaps told apart. Unsaved
  changes are put aside until it's closed or its proposal ends, and no gap can be pressed meanwhile.

**The history**
- It shows the latest 200 saves, newest first, and 200 more with each press of "Show earlier saves".
- The replay's whole picture and its slider fit in the window together, even on a phone held sideways.
- Choosing one of the family's entries offers "Take back", with what that would do to the count now,
  or says why it can't be taken back, or that nothing is left to. Opening the history or moving the
  replay chooses none. After a take-back, the picture is the kolam as it is now.
