# Reviews

## 2027-01-09, at 33b522d (a second look, where the review below didn't go)
**One small bug, in printing.** I found no wrong count, no lost save and no way into another family's
section. There are also two blemishes, and five more gaps for the owner to decide.

### The bug: a kolam that's printed in landscape is cut in two
- **Input:** finish a rectangle of 9 dots across and 7 down, with a mirror. Crossing every gap in
  each row, and those in the middle column, does it. Print it from Chromium on A4, in landscape, with
  the default margins. I printed to a PDF.
- **Right answer:** the whole kolam on one sheet. README.md says that families can "print it for the
  doorstep", where it's a pattern to copy, and landscape is the natural choice for a wide one.
- **What it did:** it printed four sheets. The first has only the heading, the second is blank, the
  third ends partway through the bottom row of dots, and the fourth has the rest of that row.

A diamond of the default size, 9 by 9, is cut in the same way, as is a 15 by 15 on US Letter. In
portrait, the square and wide grids that I tried take one sheet. A tall one (5 by 7, or 3 by 15) takes
two, and the 3 by 15's first sheet has only the heading.

### What I tried
All of this was against the built server, but for the clock and the full disk, which were simulated.
- **Three families on the page,** in Chromium: about 1,700 random steps that mixed unsaved changes,
  suggestions, proposals, previews, answers and handovers. Every screen's count agreed with a separate
  counter, each save stored what its screen showed, and each replay went through the right counts.
- **A press that lands on another button,** by mouse and by finger: a double press on "Cancel" or
  "Close", and "Agree" just after its proposal has ended and another's has taken its place. Nothing
  was saved, agreed to or discarded by mistake.
- **Leaving a screen:** links, signing out, a session that ends and deleting the kolam, each with
  unsaved changes. Also being removed with three screens open, and Back after signing out.
- **Accounts and links:** a newcomer on plain HTTP by a local name, with a mail relay. Also signing in
  before the script has come, joining with an address that's invited or taken, and mangled addresses.
- **Saved data:** the clock set back, before and across a restart, a full disk, a linked folder, and
  two servers on one folder. With a damaged byte the server won't start. With its log cut in half it
  starts with the earlier saves, and says so in what it prints.
- **Size:** 36 screens on the largest grid with twelve proposals all showed the last agreement within
  0.7 s. With the processor slowed four times, the slowest of 80 presses there took 0.3 s.

### Blemishes
- **A zoomed board doesn't follow the arrow keys.** On a 15 by 15, zoom in twice and hold Down from a
  gap in the middle. The focus goes to gaps that are out of sight, and the picture stays put.
- **On a large phone held sideways (915 by 412), the replay's slider is below the screen** until the
  history has been scrolled nearly to its end. With 30 saves that's 1,620 px down.

### More gaps, for the owner to decide
README.md and NOTES.md don't rule these out, but they could hurt someone. The grid is TICKET.md's,
with no saves.

1. **A save can be passed off as someone else's.** A second account, also named Ila, joined Iyer by
   its link, took back the real Ila's save and left. The history has "Ila for Iyer" for both, and the
   Families screen had shown two identical names. That weakens "the history names who did", which is
   README.md's answer to an organizer who acts for a family.
2. **Disabling an organizer leaves their kolam with nobody in charge.** Its links still let people in,
   and an admin can't replace them or delete it. A disabled member's open proposal stayed open too,
   and was then saved in their name.
3. **A proposal that lapses takes its sender's own changes with it.** Iyer sent two changes of its own
   with one of Rao's and one of Nair's. Rao then saved that same change of its own. Iyer was told why
   it lapsed, but the other three were gone from the page, and have to be pressed again from memory.
4. **An unsaved change is dropped without a word when its gap changes hands.** Rao had two unsaved
   changes (25 loops to 17) when Ann added a family and shared out. Its bar became one change (25 to
   21), with no notice.
5. **"Download the picture" leaves out unsaved changes, and doesn't say so.** On a 3 by 3 of plain
   rings, with unsaved changes that showed "One line" and "Take it to the doorstep", the file had nine
   rings.

## 2027-01-09, at fa7c3f3 ("Take back")
**No bug found.** There's one blemish, and some known gaps for the owner to decide.

### What I tried
- **Suggestions:** about 600,000 dead ends, with repeats, from random play on grids up to 15 by 15.
  From each I followed every way on that's suggested, for up to 300 drawings. None went in a circle,
  and each detour began as NOTES.md says.
- **The page's count,** in Chromium against the built server: I solved seven grids by their
  suggestions, with both shapes and every symmetry. Each count agreed with a separate counter and
  with its suggestion. The slowest press took 58 ms.
- **Callers at once:** five people saved, took back, proposed and agreed for 40 seconds, while the
  server was killed five times and each take-back was sent twice. The 2,728 entries replay to the
  saved drawing, with the right counts, and each ordinary save kept to its section.
- **Doing it twice:** double taps and clicks on "Take back" and "Say no", and double taps on an
  entry. Also lost requests and replies, a long outage with unsaved changes, dragging a zoomed board,
  and leaving the map while gaps were still being handed over.
- **Outsiders and odd input:** a stranger, an admin, a removed member, an old link, points that
  aren't gaps, 20,000 changes in one save, and Tamil, Arabic, blank and overlong names.
- **Size and upgrades:** taking back from 1,000 of the largest saves through the page (0.7 s), a home
  screen of 100 of the largest kolams, and the previous build's data with a half-agreed proposal.

### A blemish
A member's name doesn't wrap on the Families screen. Once "Lakshminarayanan Venkatasubramanian
Iyengar" has joined, that screen is 390 px wide on a 320 px phone, and the organizer has to scroll
sideways to reach any family's menu. It should fit, as the Draw and History screens do.

### Known gaps, for the owner to decide
README.md or NOTES.md allows each of these, but they could hurt someone. The first four start from
the three saves in TICKET.md's cases, which leave 3 loops.

1. **The organizer can act for any family, without its say.** Ann joined Iyer by its link, took back
   Iyer's save (3 loops to 9) and left. In another kolam she joined Iyer and then Das, and so gave
   both agreements to Rao's proposal. The history does name her. SPEC.md says that "saving never
   undoes another family's work". Should this be allowed only for a family that has gone quiet?
2. **A removed family's work can be undone.** Ann removed Iyer and gave row 1 (1–2) to Das, who turned
   Iyer's cross away (3 loops to 5). The dialog warns of that, but SPEC.md makes no exception.
3. **Removing someone doesn't keep them out.** Nair's removed member was refused Nair's old link, but
   joined Rao by Rao's, which matters if the links were posted in one group chat. The dialog doesn't
   suggest replacing the other links.
4. **Some saves can't be taken back, though the ticket says that a take-back "may add loops".** Nobody
   could take back Rao's saved proposal: Rao was refused for the other families' gaps, and Iyer and
   Das because it's Rao's entry. That's NOTES.md's open question. Das's save that finished another
   kolam was refused too, since taking it back would break the line.
5. **Past 16 loops, some colors are near twins,** and a 5 by 5 of plain rings already has 25. Its 8th
   and 18th colors are 0.035 apart in Oklab, and its 2nd and 25th are 0.038, where the first 16 are
   at least 0.12 apart. SPEC.md asks for "every loop in its own color".
6. **One account can fill the server,** as README.md warns. The server accepted 1,000 of the
   largest saves in a row. I didn't run it out of memory.
