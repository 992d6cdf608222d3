# Reviews

## 2027-01-09, at fa7c3f3 ("Take back")
**No bug found.** There's one blemish, and some known gaps for the owner to decide.

### What I tried
- **Suggestions:** about 600,000 dead ends, with repeats, from random play on grids up to 15 by 15.
  From each I followed every way on that's suggested, for up to 300 drawings. None went in a circle,
  and each detour began as NOTES.md says.
- **The page's count,** in Chromium against the built server: I solved seven grids by their
  suggestions, with both shapes and every symmetry. Each count agreed with a separate counter and
  with its suggestion. The slowest press took 58 ms.
- **Callers at once:** five people saved, took back, proposed and agreed for 40 seconds, while the
  server was killed five times and each take-back was sent twice. The 2,728 entries replay to the
  saved drawing, with the right counts, and each ordinary save kept to its section.
- **Doing it twice:** double taps and clicks on "Take back" and "Say no", and double taps on an
  entry. Also lost requests and replies, a long outage with unsaved changes, dragging a zoomed board,
  and leaving the map while gaps were still being handed over.
- **Outsiders and odd input:** a stranger, an admin, a removed member, an old link, points that
  aren't gaps, 20,000 changes in one save, and Tamil, Arabic, blank and overlong names.
- **Size and upgrades:** taking back from 1,000 of the largest saves through the page (0.7 s), a home
  screen of 100 of the largest kolams, and the previous build's data with a half-agreed proposal.

### A blemish
A member's name doesn't wrap on the Families screen. Once "Lakshminarayanan Venkatasubramanian
Iyengar" has joined, that screen is 390 px wide on a 320 px phone, and the organizer has to scroll
sideways to reach any family's menu. It should fit, as the Draw and History screens do.

### Known gaps, for the owner to decide
README.md or NOTES.md allows each of these, but they could hurt someone. The first four start from
the three saves in TICKET.md's cases, which leave 3 loops.

1. **The organizer can act for any family, without its say.** Ann joined Iyer by its link, took back
   Iyer's save (3 loops to 9) and left. In another kolam she joined Iyer and then Das, and so gave
   both agreements to Rao's proposal. The history does name her. SPEC.md says that "saving never
   undoes another family's work". Should this be allowed only for a family that has gone quiet?
2. **A removed family's work can be undone.** Ann removed Iyer and gave row 1 (1–2) to Das, who turned
   Iyer's cross away (3 loops to 5). The dialog warns of that, but SPEC.md makes no exception.
3. **Removing someone doesn't keep them out.** Nair's removed member was refused Nair's old link, but
   joined Rao by Rao's, which matters if the links were posted in one group chat. The dialog doesn't
   suggest replacing the other links.
4. **Some saves can't be taken back, though the ticket says that a take-back "may add loops".** Nobody
   could take back Rao's saved proposal: Rao was refused for the other families' gaps, and Iyer and
   Das because it's Rao's entry. That's NOTES.md's open question. Das's save that finished another
   kolam was refused too, since taking it back would break the line.
5. **Past 16 loops, some colors are near twins,** and a 5 by 5 of plain rings already has 25. Its 8th
   and 18th colors are 0.035 apart in Oklab, and its 2nd and 25th are 0.038, where the first 16 are
   at least 0.12 apart. SPEC.md asks for "every loop in its own color".
6. **One account can fill the server,** as README.md warns. The server accepted 1,000 of the
   largest saves in a row. I didn't run it out of memory.
