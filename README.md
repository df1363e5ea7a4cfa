# New Airfare Approval

This page is for an airline analyst who wants a cheap fare for vacationers, without giving it to
business travelers. She fills in a proposed fare, and the page tries every departure and return date
in its season against the fares on sale. It shows who could switch and what that would gain or lose,
and gives her an approval record to sign.

It runs in the browser with no server, and saves its data there. It's written in Stet, whose pages
are experimental.

    stet run --watch    # serves it at http://127.0.0.1:8080 (needs Node 22.15 or later)
    stet test           # runs the tests, a few of them in Chromium; --scripts adds test/
    stet prove          # proves the claims
    stet release        # writes the site to site/dist

## Try a fare, and approve it

Open the page in a browser that has nothing saved. It starts with a made-up route and a proposal
called SUNNY. Their dates and figures move with the month, but these steps always go the same way.

1. The verdict is stamped "Needs a reason", and says "Business travelers would buy this fare". Below
   it are suggestions, a map of the season's trips, the travelers who could switch, and a comparison
   with each existing fare.
2. Turn on **Must stay a Saturday night**. Fewer business trips would use the fare, but some still
   would.
3. In the **Leave** row, click **Mo** to close Monday departures. The stamp is now "Clear", and the
   fare has a net gain.
4. Click **Open the approval record**. It lists the undercut fares, any contradictory restrictions,
   and example trips.
5. Type your name, and click **Approve and put on sale**. The record is stamped "Approved".
6. Close it, and go to **Existing fares**. SUNNY is on sale there, so the next proposal is compared
   with it too.

Replace the made-up fares under **Existing fares**, and the ten made-up people under **Travelers**.
**Records** is where you reread or print a record, and download or restore a backup.

## The rules

**A rule that's marked ✓ is proved,** for all fares, travelers and dates. The others are only
tested, or say what a word means.

### Trips and fares

An *offer* is a round trip, or a pair of one-way tickets. Only round trips can be proposed. A season
lasts at most 366 days, and both flights have to be in it. A blackout stops flights, but not a stay
across it. A pair is bought at once, each ticket counts its advance purchase from its own flight, and
neither has stay rules. Trips are booked from today on.

- ✓ Every example trip satisfies all the restrictions of the fares being compared. An existing offer
  gets a comparison, with an example, just when it shares a trip with the proposal.
- ✓ A fare is *blocked* just when no trip in its season can use it, and then it can't be approved or
  entered. The restrictions that are named as a cause do rule out every trip, and each is needed for
  that. A fare that expires stays listed, and Undo or a restore can bring it back.
- ✓ The restrictions that a trip is said to break are just those that it does. If it's out of
  season, only the season is named.
- The map prices any trip that you pick. Its colors ignore the travelers' limits, and it has more
  than its usual 22 rows if a business traveler would switch on a longer stay.

### Comparing two offers

Refund terms are *no worse* if the other side refunds nothing. Otherwise every ticket has to be
refundable, with no more in fees. A pair pays both its fees, and a ticket whose fee takes its whole
price counts as nonrefundable. Fees are compared and losses aren't, so a $10 fee falls short of a
pair that has one nonrefundable ticket and no fee.

One offer *covers* another if its refund terms are no worse, and it allows every trip of the proposed
season that the other does. Only that season counts, however short it is.

- ✓ A comparison says "better in every way" just when one side is cheaper and covers the other, and
  the verdict says it of no other fares. Canceling that side never costs more, and gives money back
  if the other does. If the prices differ, the sentence opens with the cheaper side's code, and says
  "no worse" just when that side's refund terms are.
- ✓ An existing offer has the badge "Makes the new fare pointless" just when it costs no more and
  covers the proposal. Failing that, it has "Made pointless" just when the proposal costs no more and
  covers it. The other badges are proved too.
- A record lists an offer at the same price under "Fares that cost no more", even if it's made
  pointless.

### Travelers and money

The page's *sample* travelers are the ones on the Travelers screen. Each keeps their dates, and buys
the cheapest offer that suits, keeping an existing one on a tie. If nothing suits within their limit,
they stay home. Counts are of trips, whatever the passengers.

- ✓ A traveler gets an example just when they'd buy the fare. It's one of those trips, beside the
  cheapest existing offer that suits it, even one that's over their limit.
- ✓ The net is what the travelers would pay with the fare on sale, less what they'd pay without it,
  to the cent. So is each traveler's own. It has no costs or seat limits, and with no passengers
  it's $0.
- Passengers who'd have stayed home are *new*, and each gains the fare's price. The rest *trade
  down*, and each loses the difference. If no traveler has passengers, no money is shown.
- A saving is only claimed on a trip that would have been flown anyway. A limit is said to keep
  someone out if the fare otherwise suits and they stay home. If they fly on an existing fare, they
  "already pay no more". A record lists those whom a limit keeps out, and those who switch.
- ✓ There are at most 20 travelers, with at least one of each purpose, and no change gives two the
  same name. A change is refused just when it would break one of those, or that traveler has changed
  meanwhile. A refusal changes nothing, and no change touches the other travelers.
- Names are the same if they differ only in capitals, spacing or invisible characters. Undo puts a
  removed traveler back in their place, if the list's rules allow.

### Findings

✓ A fare that isn't blocked takes a written reason just when one of these eight applies. The headline
never states one that doesn't.

1. **It's pointless.** Each of its trips can be had from an existing offer for no more, with refund
   terms that are no worse. No traveler would switch to such a fare.
2. **A business traveler would buy it.**
3. **It's open to short weekday trips.** Such a trip leaves and returns between Monday and Friday of
   one week, and is booked at most 14 days ahead. The fare allows it, and every existing offer that
   does costs more, whatever the refund terms. The example is the one that leaves first, then returns
   first, then is booked first, beside the cheapest existing offer that allows it.
4. **It loses money,** since its net is below zero.
5. **No vacationer would buy it.**
6. **It makes another pointless,** which gives that offer the badge "Made pointless". A fare that
   covers an offer, shares a trip with it and costs no more always has this finding or the first.
7. **It has a term that the others contradict.** That's a travel day which is still to come but that
   no trip can use, a blackout outside the season, or a fee that takes the whole price. A term that's
   listed really is contradicted.
8. **The existing fares don't span its season.** There are some, and a day of its season from today
   on is in none of theirs. Only seasons count, so one fare that runs on silences this finding,
   however few trips it allows.

The headline is the first that applies. That order is proved for findings 2, 3, 4 and 8, and only
tested for the rest. Under any headline, the verdict and a new record count the days of finding 8,
name the first, and warn that the figures assume nothing else is on sale then. The counts of trips
and the suggestions ignore finding 3.

### Forms and edits

- ✓ A fare's form is read as the fare that it describes, and a traveler's as the traveler. Each gives
  nothing just when it has a mistake to show. No restriction is lost when a suggestion is followed, or
  when a fare goes back into the form. Dropping one restriction leaves the others, though all the
  blackouts count as one.
- Prices are in dollars, and a comma may only mark the thousands. A code is read in capitals, without
  invisible characters. In a traveler's form, a blank count is 0, but the longest stay has to be given.
- ✓ An edit is refused, and changes nothing, unless its fare is listed just as it was opened. The
  refusal tells a fare that has changed from one whose code is gone. An edit leaves the other fares
  and the records alone, and no two fares on sale share a code.
- A reason belongs to its form. It stays through edits, is emptied when the form is filled in afresh,
  and comes back with Undo.
- A second click on a blackout's × is ignored if it comes in the same place within half a second.
- From 360 pixels up, every list shows all its columns and buttons, and long text wraps. Where a
  table wouldn't fit, its rows become cards.

### Approvals and records

- ✓ An approval is accepted just when the fare isn't blocked, its code is given and free, and the
  signer has given a name of at most 60 characters and any reason that it takes, of at most 500. It
  then adds the fare, and a record with the whole signature. A refusal has a true cause, and changes
  nothing.
- Characters are Unicode code points, counted once spaces at either end are dropped. A note has a
  reason's limit. Text that's too long stays whole in its field, and a pasted line break becomes a
  space. Records that are already saved aren't held to these limits. Nothing checks who signs.
- ✓ No record is ever changed or deleted. It keeps the words of its "Finding" and "Contradictory
  restrictions", and the fares and travelers of its day. The rest of the sheet is worked out from
  those, and drawing it is only tested.
- A record from an earlier version reads as it did. If it kept no travelers, it goes by the first ten,
  and shows no list of them and no money. If it kept no findings, they're worked out again, but never
  finding 3 or 8. Fares that were saved with no travelers get those ten, with no passengers or limits.
- ✓ A listed fare is marked "Approved" just when some record has its code and terms, and it then sells
  the very trips that were signed, at that price. It's "Changed since approval" if records have its
  code only with other terms. A record is "Unchanged", "Changed" or "Withdrawn", as a listed fare has
  its code and terms, its code alone, or none has its code.
- For those marks, the price and every term are compared as they're written, but not the name or the
  order of the blackouts. So splitting a blackout is a change, and a new code makes another fare.
- Records are listed by the day that they were signed, newest first.

### Saving and backups

- Each tab keeps its own proposal through a reload. A new tab starts from the one that was changed
  last, and only that one outlasts its tab. Opening or reloading a tab isn't a change. A reason, or a
  half-typed existing fare or traveler, isn't saved.
- A warning stays up while a change couldn't be saved, or the saved data can't be read. The next
  change or restore moves unreadable data to the key "desk.unread" in the browser's storage.
- A backup is one file, named for the day. It has the route, fares, travelers and records as the page
  shows them, and not the proposal. A file is refused if it isn't a whole backup, or wouldn't be
  accepted as saved data.
- ✓ Any backup that the page wrote is accepted on any day, and gives a fresh browser just what the
  first had. In any browser, the route, fares and travelers become the backup's, and its records join
  those that are there. No record is lost, made up or repeated. Two are the same only if they're alike
  in everything, and a backup that holds two such brings back both.
- ✓ A restore is only made of a file that was accepted, and only after a yes. Otherwise nothing is
  saved.
- A restore has no Undo. It ends its tab's Undo for fares and travelers, but not the form's.

## Where the proofs stop

The proofs are about the data in one tab. They don't say that it's still there after a reload, and
say nothing of a call that panics or never ends. They take as given the date, the forms and the
signature that the page hands to the rules. The proof of "better in every way" takes as given how a
code is written, and that it has no letters from a to z. The form is proved to give only such codes,
but a file that's edited by hand might not.

These are only tested:

- A slow model checks the counts of dates and trips, what a traveler saves, and the gains, losses and
  passengers. Only whether a count of trips taken is 0 is proved.
- Tests check what keeps a traveler out, the suggestions and their figures, and that a block lists
  every separate cause and a record every contradicted term.
- Tests check how prices, codes and names are read and written back. A price such as "289.50" is
  proved to be read exactly.
- Tests check downloading and choosing a file, the first ten travelers, every other word and figure in
  a sentence, and that the page draws each thing in its place.

Any index, sum or range that the compiler couldn't prove safe is checked as the page runs. Saved data
and backups are checked as they're read: no two fares share a code, the travelers keep their list's
rules with names compared exactly, and no record is of a fare that was blocked when it was signed.

## Known limits

**Storage**

- A browser holds about 5 MB, which is some 310 records with 40 fares and ten travelers. A record or a
  restore that doesn't fit is shown with a warning, and is gone after a reload. Download a backup
  first, though one that's over 5 MB can't be kept even in a fresh browser.
- A restore can't be saved if it and the unreadable data don't fit together. That data is left as it
  is, and its warning still says that the sample is shown. Use another browser, or clear the storage.
- A backup that's downloaded while the saved data can't be read holds only the sample. To keep that
  data, copy the key "desk" out of the browser's storage before you clear it.
- A tab whose save failed never saves again once another tab has saved, and doesn't show that tab's
  changes. Download a backup in it, reload, and restore the backup.
- If two tabs save at the same instant, one's change or record can be lost with no warning. Sign in
  one tab at a time.

**Backups**

- Records from different routes mix for good, and the list shows no route. Any of them can mark a fare
  "Approved". Use a separate browser profile for each route.
- Nothing shows that a backup has been edited or damaged, if it can still be read. An edit can pass
  for a signature, and one wrong letter can drop a restriction. Only restore files that you trust, and
  look over the fares afterward.
- Another tab's Undo outlasts a restore, and can put an old fare or traveler into the restored lists.
  Close other tabs first.

**Forms**

- A long paste is cut short with no message, at 8 characters in a fare's code, 40 in its name and 60
  in the route. Read those before you sign.
- "Drop the blackout dates" removes every blackout, with no Undo. To remove just one, use its ×.
- A fare that's too late to book can't be edited, even to rename it. Withdraw it, or give it terms
  that some trip can use.
- While nothing is saved, the sample moves on at a month's end. An edit that's open then is refused as
  changed, "perhaps in another tab". Cancel, and edit it again.
- The map of a season that's about to start can open with every square "Too late to book". Move its
  slider to fewer days ahead.
- A blank character such as U+3164 passes for a reason, and a Cyrillic letter that looks like a Latin
  one makes another code. Type those in yourself, if you doubt a paste.

**Speed**

- A change to a term searches the season again, but a key in Code or Name doesn't. A key in Price
  takes about 40 ms with the sample, and 0.6 seconds for a year against 40 one-way fares, which make
  1,600 pairs. With 20 travelers whose trips no pair allows, it takes 5 seconds or more. Withdrawing
  one-way fares helps most.

## The code

It's all in site/src/, and each file's tests are beside it.

- **rules/** has the rules and their claims, with no state or markup. rulebook.stet says what it means
  for a trip to satisfy a fare, with weekdays that are proved to be the calendar's. The rest is proved
  against it. Keep it, the other spec functions and the slow model in review.tests apart from the code
  that they check.
- **words/** puts what the rules find into sentences. comparing.stet has those that the proof of
  "better in every way" covers, and signed_sheet.stet says how each kind of signed record is shown.
- **views/** has the screens, and helpers.tests there has the steps that their tests share.
- **state.stet** saves the data, and **samples.stet** has the made-up route.

The page uses Stet's look, data table, tabs, dialogs, toasts, tooltips, icons and the file button of
uploads, whose queue isn't needed since nothing is sent. The comparisons and a record's travelers
aren't data tables, since they're sentences that a record has to print with no pages. The data table
only makes cards up to 768 pixels, so style.css makes them for two lists from there to 1024.
