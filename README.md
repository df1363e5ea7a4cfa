# New Airfare Approval

A form for an airline analyst who wants a cheap fare for vacationers, without giving it to business
travelers. It tries every departure and return date in the season against the existing fares,
including pairs of one-way tickets, and shows who could switch. It runs in the browser, with no
server, and saves its data there. It's written in Stet, whose pages are experimental.

    stet run --watch    # serves it at http://127.0.0.1:8080 (needs Node 22.15 or later)
    stet test           # runs the tests, a few of them in Chromium; --scripts adds test/
    stet prove          # proves the claims
    stet release        # writes the site to site/dist

## Using it

- **Proposal.** Fill in a round-trip fare, and the verdict follows each change. The sample starts out
  too loose and loses money, so try the suggestions under the verdict. Below that are a map of the
  season's trips, which prices any square that you pick, the travelers who could switch, and each
  existing fare.
- **Open the approval record** to see the undercut fares, contradictory restrictions and example
  trips on one sheet. Signing it puts the fare on sale, so later proposals are compared with it.
- **Existing fares** starts with a made-up route, which you can replace with your own fares. It marks
  those that were approved here.
- **Travelers** has the people whose trips are counted, with their habits, their passengers and the
  most that they'd pay. It starts with ten who are made up, which you can replace with your own.
- **Records** has each signed record, to reread or print, and says whether its fare has changed.
  It's also where you download a backup, or restore one.

A reason belongs to its form. It stays while you edit the form, is emptied when the form is filled in
afresh, and comes back with Undo.

Each browser tab keeps its own proposal through a reload, whether or not you've typed in it. A new
tab starts from the one that was changed last, and only that one outlasts its tab. Opening or
reloading a tab isn't a change. A reason, an existing fare or a traveler that's half typed isn't
saved. A warning stays up while a change couldn't be saved, or the saved fares, travelers and records
can't be read. The next change moves any that can't be read to the key "desk.unread" in the browser's
storage.

A double click on a blackout's × removes just that one. A second click in the same place is ignored
if it comes within half a second.

From 360 pixels up, all three lists show every column and button, and long text wraps. Where a table
wouldn't fit, its rows become cards.

## The rules, and what's proved

site/src/rules/rulebook.stet says what it means for a trip to satisfy a fare, and shares no helper
with the code that checks it. Its days of the week are proved to be the calendar's. These are proved
against it, for all fares, travelers and dates. An *offer* is a round trip or a pair of one-way
tickets. One side *covers* another if it allows every trip of the proposed season that the other
does, booked from today on, and its refund terms are no worse. The *sample* travelers are the ones on
the Travelers screen.

1. **Every example trip satisfies all the restrictions of the fares being compared,** and is booked
   from today on. An existing offer gets a comparison, with an example, just when some such trip
   satisfies both it and the proposal. Nothing else gets one.
2. **A fare that no trip in its season can use is blocked,** and no other fare is. A blocked fare
   can't be approved, or entered as an existing fare, though one that expires stays in the list, and
   Undo or a restore can bring it back. The restrictions that are named as a cause really do rule out
   every trip, and each of them is needed for that.
3. **A cheaper fare is called better in every way only if its refund terms are no worse,** and it
   allows every trip of the season that the other does. Canceling it never costs more than canceling
   the other, and it gives money back if the other does. This is proved of the words themselves: a
   comparison's sentence has "better in every way" just when one side is cheaper and covers the
   other. If the prices differ, it opens with the cheaper side's code, and has "no worse" just when
   that side's refund terms are. The verdict's "better in every way than" is only given fares that
   it's true of.
4. **A proposal that covers an existing offer, shares a trip with it and costs no more can't be
   approved without a written reason.** An existing offer that shares a trip has the badge "Makes the
   new fare pointless" just when it costs no more and covers the proposal. Failing that, it has "Made
   pointless" just when the proposal costs no more and covers it. The other badges are proved too.
5. **Nothing is found pointless on account of a dearer fare, or one with worse refund terms.** A
   proposal is found pointless just when each of its trips can be had from an existing offer for no
   more, with refund terms that are no worse. No sample traveler would switch to it.
6. **A fare that a sample business traveler would buy can't be approved without a written reason.**
   A traveler would buy it if it suits one of their trips, it's within their limit, and each existing
   offer that suits costs more. They get an example just when that's so. It's one of those trips,
   beside the cheapest existing offer that suits it, even one that's over their limit.
7. **An approval takes a reason just when one of the eight findings under Decisions applies,** and
   the headline never states one that doesn't. It's accepted just when the fare isn't blocked, its
   code is given and free, the signer has given their name and any reason that it takes, and neither
   is too long. It then adds that fare and its record. A refused one changes nothing, and is refused
   for a true cause.
8. **The form is read as the fare that it describes,** with each restriction that's filled in and no
   other, and gives no fare just when it has a problem to show. No restriction is lost when a
   suggestion is followed, or when a fare goes back into the form. Dropping one leaves the others,
   but all the blackouts count as one.
9. **A fare that's cheaper than every other way to make some short weekday trip can't be approved
   without a written reason.** It gets an example just when there's such a trip. That's the first of
   them, beside the cheapest existing offer that allows it. It's the headline unless a sample business
   traveler would buy the fare.
10. **A fare is marked "Approved" only on terms that were signed,** and always on those. It then
    allows the very trips that a signed fare did, at the signed price. Any record here counts, even
    one that was signed for another route. The other marks of both lists are proved too.
11. **The findings in a newly signed record never change.** It keeps the words of its "Finding" and
    "Contradictory restrictions", and the fares and travelers of that day, and no later change alters
    those. The rest of the sheet is worked out from them each time it's opened. That the page shows
    what the record kept is only tested.
12. **The net is what the travelers would pay with the fare on sale, less what they'd pay without it,
    to the cent.** So is each traveler's own. With no passengers, it's $0. How it's split into gains
    and losses, the numbers of passengers, and a suggestion's net are only tested.
13. **A fare that loses money can't be approved without a written reason.** That's the headline unless
    one of the three findings that rank above it applies.
14. **There are at most 20 travelers, with at least one of each purpose,** and no change gives two the
    same name. Adding, changing or putting back a traveler is refused just when the list would break
    one of those rules, or another tab has changed the one who was being edited. The last of a purpose
    can't be removed. A refusal changes nothing, and no change touches the other travelers. A
    traveler's form gives the habits and figures that were filled in, or else has a mistake to show.
    A backup that's edited by hand can bring in names that differ only in capitals or spacing.
15. **A backup restored in a fresh browser gives the same route, fares, travelers and records.** Any
    backup that the page wrote is accepted, on any day. In any browser, the route, the fares and the
    travelers become the backup's, and each of its records is there. No record is lost, made up or
    repeated. Downloading the file and reading it back are only tested.
16. **A restore that's refused or canceled saves nothing.** One is only made of a file that was read
    as a backup, and only after a yes. Which files are refused, and that the lists on screen stay as
    they were, is only tested.
17. **Saving an edit never puts a fare on sale in place of one that's no longer listed.** It's
    refused unless the fare is listed just as it was when it was opened, and nothing changes. The
    refusal tells a fare that has changed from one whose code is gone, though its words are only
    tested. An edit leaves the other fares and the records alone, and no two fares on sale share a
    code.
18. **A term that's listed as contradicted really is,** and the restrictions that a trip is said to
    break are just the ones that it does. For a trip that's out of season, only the season is named.
19. **A fare can't be approved without a written reason if there are existing fares, and none is in
    season on some remaining day of its own.** The days that are found are just those, each once and
    in order. It's the headline just when the fare isn't blocked and no other finding applies. The
    sentence that counts the days and names the first is only tested.
20. **A record has the whole reason and the whole name that its signer gave.** That's proved of the
    signature that the page hands to the rules. That the fields keep all that's typed or pasted, and
    hand it on, is only tested.

**Where the proofs stop.** They're about the data in one tab, and none says that it's still there
after a reload. A new record or a restore that doesn't fit in the browser's 5 MB is shown with a
warning, but isn't kept. If two tabs save at the same instant, one's change can be lost with no
warning.

The proofs also say nothing of a call that panics or never ends, and take these as given:

- The first ten travelers, which older records go by. A test pins those.
- The date, the fares, the travelers and the forms that the page hands to the rules.
- When two names count as the same. That's tested.
- For the words in rule 3, how an offer's code is written, and that it has no small letters from a
  to z. The form is proved to give only such codes, but saved data or a backup could be edited
  by hand.
- How a price or a fee is spelled. One such as "289.50" is proved to be read exactly. Every price in
  whole dollars is tested, with and without "$" and commas, as is writing a price and refund terms
  back into the form.

**These are only tested,** the first three against a slow model: the counts of dates and of sample
trips, apart from whether a count of trips taken is 0; what a traveler saves; the gains, the losses
and their passengers; what keeps a traveler out; which suggestions are made, and their figures; that
a block lists each of its separate causes, and a record each contradicted term; that following a
suggestion keeps the price; how a code is read; the map; saving and Undo; that a reason stays with
its form; that an older record reads as it did; that typing a code or a name runs no search; that a
double click removes one row; every other word and figure in a sentence; and that the page draws each
badge, mark, sentence and example in its place.

**These are checked as it runs:** any index, sum or range that the compiler couldn't prove safe, and
three things about saved data or a backup. No two fares on sale share a code, the list of travelers
keeps rule 14, and no record is of a fare that was blocked when it was signed. Nothing shows whether
a backup has been edited by hand, so a record that's restored from one may never have been signed.

## Decisions

The owner settled these:

- **The travelers are yours to change,** and are saved with the fares. There are at most 20, with at
  least one of each purpose, and no two share a name, whatever its capitals. A browser whose fares
  were saved before this gets the ten with no passengers or limits, so its verdicts stay the same.
- **A traveler never pays more than their limit.** They keep their dates and buy the cheapest ticket
  that suits, keeping an existing one on a tie. If nothing suits within the limit, they stay home. A
  saving is only claimed on a trip that they'd have flown anyway. Counts are of trips, whatever the
  passengers.
- **The net is ticket revenue on your own figures, with no costs or seat limits.** Passengers who'd
  have stayed home are *new*, and each gains the fare's price. The rest *trade down*, and each loses
  the difference. The net is the gains less the losses, which has to be what the travelers would pay
  with the fare on sale, less what they'd pay without it. A fare whose net is below zero can't be
  approved without a written reason. If no traveler has passengers, there are no figures.
- **A season that the existing fares don't span takes a reason.** That's when any of its days, from
  today on, is in no existing fare's season. Only seasons count, of any kind of fare, whatever its
  weekdays or blackouts. So **a single fare that runs on is enough to silence this finding,**
  however few trips it allows. It doesn't apply if there are no existing fares, and a blocked fare is
  just blocked. Under any headline, the verdict and a new record's "Finding" count the days, name the
  first, and warn that the figures assume nothing else is on sale then.
- **Changing the travelers never changes a signed record.** A record keeps and lists those that it was
  signed with, and its "Finding" has the money. An older record has no list and no money, and goes by
  the first ten.
- **"Clear" also rules out short weekday trips.** One of those leaves and returns between Monday and
  Friday of one week, and is booked from today on, at most 14 days ahead. A fare is *open* to it if
  it allows the trip, and every existing offer that does costs more, or none does. Refund terms and
  the sample travelers play no part, and the counts and suggestions ignore it. The example is the
  trip that leaves first, then returns first, then is booked first.
- **An approved fare may be edited, but that shows.** Every term and the price are compared, but not
  the name. Existing fares marks a fare "Approved" if some record has its code and terms, and "Changed
  since approval" if records have its code only with other terms. Records marks a record "Unchanged"
  if a listed fare has its code and terms, "Changed" if that fare has other terms, and "Withdrawn" if
  none has its code.
- **A record's findings are frozen.** Its "Finding" and "Contradictory restrictions" are saved word
  for word when it's signed. The rest is worked out from the fares and travelers that it kept. So is
  all of a record from before findings were saved, which never shows short weekday trips or
  days that the existing fares don't span.
- **A name can have 60 characters, and a reason or a note 500.** A longer one stays whole in its
  field, and signing is refused. Saved records and backups aren't held to these limits.
- **"Made pointless" speaks of the proposed season,** however short. A cheap, fully refundable
  three-day fare gives that badge to the year-round FLEX.
- **Refund terms compare fees, not losses.** A $10 fee "falls short" of a pair with one nonrefundable
  ticket and no fee, though canceling that pair loses $265.
- **A ticket whose fee takes its whole price counts as nonrefundable.**
- **A backup is one file, named for the day,** with the route, the existing fares, the travelers and
  the records as the page shows them. The proposal's form is no part of it. It stays good after its
  fares' seasons have ended, and in a fresh browser it gives just what the first browser had.
- **A restore asks first, and has no Undo.** The route, the fares and the travelers become the
  backup's, and its records are back in Records. That works while the saved data can't be read. A
  file is refused if it isn't a whole backup, or wouldn't be accepted as saved data. A restore that's
  refused or canceled changes nothing.
- **No record can be deleted.** A browser has about 5 MB for them, and each keeps a copy of the fares
  then on sale and of the travelers. With 40 fares and ten travelers, that's room for some 310 records.

These fill in what the brief and the owner left open:

- A restore keeps the records that are already here, even those signed since the backup, and adds the
  ones that are missing. A later record is then marked "Withdrawn" if the backup has no fare with its
  code. Two records are the same only if they're alike in everything, and a backup that holds two
  such brings back both. Records lists them by the day that they were signed, newest first.
- Restoring over saved data that can't be read moves that to "desk.unread", as any change does. If the
  two don't fit in the 5 MB together, that data is left as it is, and the page says that the restore
  couldn't be saved. Another browser will take the backup, as will this one once its storage is cleared.
- A restore ends any Undo that its tab still offers for a fare or a traveler, since that belongs to
  the lists that were replaced. The form's Undo stays.
- For the marks, terms are compared as they're written, apart from the order of the blackouts. So
  splitting a blackout in two is a change. A fare that's given a new code has no mark, and its record
  is "Withdrawn". One whose season has ended is still listed, so its record isn't.
- Both flights have to be in the season, which is at most 366 days. A blackout stops flights, but not
  a stay across it. Trips are booked from today on, so a fare can become blocked as time passes.
- A pair of one-way tickets is bought at once, and each counts its advance purchase from its own
  flight. A one-way fare has no stay rules. Only round trips can be proposed.
- Refund terms are no worse if the other side refunds nothing. Otherwise every ticket has to be
  refundable, with no more in fees. A pair pays both its fees.
- "Better in every way" and "covers" speak of the trips within the proposed season, and of no others.
  Only a cheaper fare is called better in every way. A record lists one at the same price under
  "Fares that cost no more", even if it's made pointless.
- Eight findings don't block a fare, but make approving it take a written reason: that it's pointless
  (rule 5), that a sample business traveler would buy it, that it's open to short weekday trips, that
  it loses money, that no sample vacationer would buy it, that it makes another pointless, that it
  has a term which the others contradict, and that the existing fares don't span its season. The
  headline is the first of those that applies.
- A term is contradicted if it's a travel day that's still to come in the season but that no trip can
  use, a blackout outside the season, or a refund whose fee takes the whole price.
- Two travelers' names are also the same if they differ only in spacing or invisible characters. In a
  traveler's form, a blank count is 0, but the longest stay has to be given. Undo puts a traveler
  back in their place, unless their name has been used again or there are 20 by then.
- A limit is said to keep someone out on a trip that the fare otherwise suits, and on which they stay
  home. If they fly on an existing fare, they "already pay no more". A record lists those whom a limit
  keeps out, as well as those who switch.
- The map has more than its usual 22 rows if a business traveler would switch on a longer stay. Its
  colors compare fares, so they ignore limits.
- A code is read in capitals, without invisible characters. It may be in any alphabet, so a Cyrillic
  letter that looks like a Latin one makes another code.
- A signature's characters are counted as Unicode code points, once any spaces at either end are
  dropped. Its fields have one line, so a line break that's pasted becomes a space.
- Prices are in dollars, and a comma in one may only mark the thousands. Nothing checks the name on a
  signature.

## How long a key takes

A key in Code or Name runs no search, and only redraws. A change to a term searches again. These
are from `stet profile` in Chromium, with layout and painting:

| The proposal, and the fares on sale | Name | Code | Price |
|-|-:|-:|-:|
| The sample | 30 ms | 30 ms | 40 ms |
| A year with no restrictions, and 20 one-way fares, which make 400 pairs | 60 ms | 100 ms | 200 ms |
| That year, and 40 one-way fares, which make 1,600 pairs | 110 ms | 350 ms | 600 ms |

A code takes longer than a name because every comparison shows it.

Those are with the first ten travelers. Twenty who each take every trip of 0 to 30 nights make 217,620
trips in a year. A key in Price then takes 350 ms with 400 pairs, and 700 ms with 1,600. If no pair
allows any of those trips, every pair is tried on each, and it takes 1.2 and 4.7 seconds.

A backup of 300 records and 40 fares is 5 MB. It takes 0.1 seconds to download, 0.2 to check and 0.5
to restore.

## The code

site/src/rules/ has the rules, with no state or markup, and site/src/views/ has the screens.
wording.stet and findings.stet turn one into words for the other, summary.stet has the words that a
record keeps, and state.stet saves the data.

The page uses Stet's look, data table, tabs, dialogs, toasts, tooltips, icons and the file button of
uploads, whose queue isn't needed since nothing is sent. The comparisons are a plain list and not a
data table, since each is a sentence with a ticket, and a record has to print all of them with no
pages. So is a record's list of travelers. The data table only makes cards up to 768 pixels, so
style.css makes them for Existing fares and Records from there to 1024.
