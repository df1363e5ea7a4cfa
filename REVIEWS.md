# Reviews

## January 9, 2027, of commit 0881d96

I drove the released page in Chromium. On 450 random routes, a separate brute-force model agreed
with its blocks, badges, counts, nets and headlines, and each of 1,301 example trips satisfied its
fares. I also tried odd prices, dates and names, the largest net, double clicks, two tabs, midnight,
printing, widths from 360 pixels, storage that's full, off or unreadable, and backups that were cut
short, doubled, edited or 5 MB long. I found no wrong verdict or figure.

### Bugs, worst first

1. **An edit that was left open puts a fare back on sale, after another tab has changed it.**
   - Input: in tab A, open "Edit MAIN". In tab B, edit MAIN to the code MAIN2 and $520, and save. In
     tab A, change only the name, and save.
   - Right answer: it's refused, as it is when B changes only the price. README.md's rule is that an
     edit is refused if the fare has changed since it was opened.
   - What happened: it's saved with no message. Both MAIN at the old $455 and MAIN2 at $520 are on
     sale. Likewise, if B withdraws a signed SUNNY, A's edit puts it back on sale, marked "Approved".
2. **Reloading a tab can replace its proposal with another tab's, and the first is lost.**
   - Input: type a proposal named "Monday" at $311, and close the tab. Open tabs A and B, which both
     show it. In B, make it "Variant" at $250. A still shows "Monday". Reload A.
   - Right answer: A shows "Monday". README.md says "Each browser tab keeps its own proposal through
     a reload".
   - What happened: A shows "Variant" at $250, with no message or Undo, and "Monday" is nowhere in
     storage. It takes a tab that hasn't been typed in. A test in proposal.tests expects this, so it
     and README.md disagree.
3. **A warning says that the sample is shown when the page shows a restored backup.**
   - Input: with 40 fares and 170 records, cut the last ten characters off the saved "desk", reload,
     and restore a good backup of the same data.
   - Right answer: the warnings say what's on screen, which is the backup, unsaved.
   - What happened: Records lists the 170, under "the made-up sample is shown instead. Changing a
     fare or a traveler, or signing a record, will save the sample in their place." A second warning
     rightly says that the changes aren't saved.

### For the owner to decide

I saw each of these. Most follow from a decision or a gap that README.md names.

- **A backup can't mend unreadable data that takes over half the storage.** In bug 3 the restore is
  gone after a reload. With 40 fares, 150 records worked and 170 didn't. The ticket sets no such
  limit, and the page doesn't say that clearing the storage is the way out.
- **A backup that's downloaded while the data can't be read holds only the sample.** It has the
  usual name, and nothing but the standing warning hints at that. Someone who takes one before
  clearing the storage has saved none of their own data.
- **A backup over about 5 MB can't be kept, even in a fresh browser.** One of 330 records was
  restored with a warning, and was gone after a reload. A full browser can give such a backup, since
  it includes records that couldn't be saved.
- **Records from different routes mix for good.** Sign SUNNY for Chicago, and restore a backup for
  Oslo that has no records and its own SUNNY. Oslo's is marked "Approved" if the terms match, and
  "Changed since approval" if not. The list of records shows no route, and none can be deleted.
- **An edited backup can pass for a signature.** Change SUNNY's price to $99 in both the fare and its
  record, and restore. The fare is "Approved" at $99, with a second record in the signer's name.
- **A tab whose save failed never saves again once another tab has saved.** It goes on saying that
  the storage is full after there's room, and doesn't show the other tab's changes. Downloading a
  backup, reloading and restoring it keeps its records, but the page doesn't say so.
- **Two tabs that sign at the same instant lose one record, with no warning.** That happened six
  times out of six by script. One person is unlikely to manage it.
- **"Drop the blackout dates" removes every blackout, with no Undo,** even if only one of three
  blocks the fare.

## January 9, 2027, second review, of commit 0416e7b

I drove the released page in Chromium with key and mouse events, where the first review hadn't. On
200 random routes, a separate model agreed with 127,610 squares of the map, the prices of 435 that
I clicked, 86 suggestions, and 589 travelers' counts and savings. The buttons under a block freed
each fare whose season hadn't ended. I also tried dates typed a key at a time, sorting and paging,
signing by keyboard, Back, far time zones, a month's end, printing in dark mode, a record of 1,600
pairs, and backups that an editor had saved again. I found no wrong verdict or figure, and two small
bugs. The code hasn't changed since the first review, so its three bugs stand.

### Bugs, worst first

1. **A double click on a blackout's × removes the next blackout too, with no Undo.**
   - Input: on the sample proposal, add the blackouts July 2–5 and August 13–15, 2027. Double-click
     "Remove blackout 1".
   - Right answer: August 13–15 stays, since she never chose it. A double click on Withdraw, or on a
     traveler's Remove, takes just one.
   - What happened: both are gone from the form and from storage, with no message. I saw it with 60,
     150 and 300 ms between the clicks. It happens in "Edit MAIN" too, where Save then leaves the fare
     on sale with neither.
2. **An edit is refused on account of another tab, when there's only one.** It's rare, and only the
   edit is lost.
   - Input: with nothing saved, open "Edit MAIN" late on March 31, 2027. After midnight, change the
     price to $400, and save.
   - Right answer: it's saved, since nobody has changed MAIN, or else it's refused for a true cause.
   - What happened: "Another tab has changed this fare since it was opened here."

### For the owner to decide

I saw each of these.

- **A season that runs past the existing fares' can turn a loss into "Clear", with no warning.** On
  March 1, 2027, raise the weekend couple's limit to $455. Give the sample proposal a Saturday night,
  no Monday departures and the season February 1 – April 30, 2028. It's "Clear", with a net gain of
  $108,712, since the existing fares end on February 29 and everyone after that counts as new. Move
  the five year-round fares to June 1, 2027 – April 30, 2028, and it's a net loss of $30,308. That
  follows the rules, but no fare lasts over 366 days, so every list runs out.
- **A pasted reason is cut at 500 characters, with no message, and signed for good.** One that ended
  "but NOT on holidays" was recorded as ending "but".
- **A backup with one damaged letter can be restored with a restriction missing.** Change MAIN's
  "advance_days" to "advance_dayr". The file is accepted as whole, and MAIN needs no advance purchase.
- **Another tab's Undo outlasts a restore.** Withdraw MAIN in tab A, restore a backup for Oslo in tab
  B, and press Undo in A while it's still offered. Chicago's MAIN goes on sale for Oslo.
- **A fare near its end can't even be renamed.** On June 20, 2027, a change to the name of March's HOP
  is refused, since it's too late to book it. It can only be withdrawn, or given other terms.
- **The map of a sale that's about to start opens with every square "Too late to book".** Try March
  8–21 on March 1. The fare takes 7 days' notice and allows 78 pairs of dates, but the slider starts
  at 21 days.
- **What can't be seen can pass for a reason or a new code.** The blank character U+3164 is taken as
  a written reason. "MАIN" with a Cyrillic А goes on sale beside MAIN, as README.md allows.
