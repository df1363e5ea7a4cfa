# New Airfare Approval

A form for an airline analyst who wants a cheap fare for vacationers, without giving it to business
travelers. It tries every departure and return date in the season against the existing fares,
including pairs of one-way tickets, and shows who could switch. It runs in the browser, with no
server, and saves its data there. It's written in Stet, whose pages are experimental.

    stet run --watch    # serves it at http://127.0.0.1:8080 (needs Node 22.15 or later)
    stet test           # runs the tests, a few of them in Chromium
    stet prove          # proves the claims
    stet release        # writes the site to site/dist

## Using it

- **Proposal.** Fill in a round-trip fare, and the verdict follows each change. The sample starts out
  too loose, so try the suggestions under the verdict. Below that are a map of the season's trips,
  which prices any square that you pick, the travelers who could switch, and each existing fare.
- **Open the approval record** to see the undercut fares, contradictory restrictions and example
  trips on one sheet. Signing it puts the fare on sale, so later proposals are compared with it.
- **Existing fares** starts with a made-up route, which you can replace with your own fares.
- **Records** has each signed record, to reread or print.

From 1024 pixels up, both lists show every column and button, and long text wraps. On a phone, their
rows become cards.

## The rules, and what's proved

site/src/rules/rulebook.stet says what it means for a trip to satisfy a fare, apart from the code
that checks it. These are proved against it, for all fares and dates. One side *covers* another if it
allows every trip of the proposed season that the other does, booked from today on, and its refund
terms are no worse.

1. **Every example trip satisfies all the restrictions of the fares being compared.** An existing
   round trip or pair of one-way tickets gets a comparison, with an example, if any trip satisfies
   both it and the proposal.
2. **A fare that no trip in its season can use is blocked,** and no other fare is. A blocked fare
   can't be approved, or entered as an existing fare, though one that expires stays in the list. The
   restrictions that are named as the cause really do rule out every trip.
3. **A cheaper fare is called better in every way only if its refund terms are no worse,** and it
   allows every trip of the season that the other does. Whenever all that is so, it's called so.
   Canceling it never costs more than canceling the other.
4. **A proposal that covers an existing round trip or pair, shares a trip with it and costs no more
   can't be approved without a written reason.** At the same price, an existing offer that shares a
   trip is found to make the proposal pointless just when it covers it, even if each covers the
   other. Failing that, it's found to be made pointless just when the proposal covers it.
5. **Nothing is found pointless on account of a fare with worse refund terms.**

It's also proved that no two fares on sale share a code, and that a refused approval changes nothing.

**These are only tested:** the helpers that the claims share with the code, which find a date's
weekday, say if it's in a season, and reduce a fare to some of its restrictions; reading the form as
a fare; the counts of dates and of sample trips; who switches; the suggestions; the contradictions
that don't block a fare; that each restriction named in a block is needed; the other cases in which
an approval takes a reason, and that a clear one takes none; saving; and all that the page draws or
puts into words, the badges and the map included.

## What the brief left open

- Both flights have to be in the season, which is at most 366 days. A blackout stops flights, but not
  a stay across it. Trips are booked from today on, so a fare can become blocked as time passes.
- A pair of one-way tickets is bought at once, and each counts its advance purchase from its own
  flight. A one-way fare has no stay rules. Only round trips can be proposed.
- Refund terms are no worse if the other side refunds nothing. Otherwise every ticket has to be
  refundable, with no more in fees and no more lost by canceling. A pair pays both its fees.
- "Better in every way" and "covers" speak of the trips within the proposed season, and of no others.
  Only a cheaper fare is called better in every way. A record lists one at the same price under
  "Fares that cost no more", even if it's made pointless.
- A proposal is pointless if each of its trips can already be had for no more, with refund terms that
  are no worse. That doesn't block it, but approving it takes a written reason. So does a fare that a
  sample business traveler would buy, that no sample vacationer would, that makes another pointless,
  or that has a term which the others contradict.
- The ten sample travelers are invented (site/src/rules/travelers.stet). They keep their dates and
  buy the cheapest ticket that suits, so their counts aren't a forecast.
- A record saves the fare, the date and the fares then on sale, and its findings are worked out from
  those when it's opened. A new version of the travelers or the rules changes old records, so one
  that was signed with no reason may show a finding that would take one today.
- Prices are in dollars. Nothing checks the name on a signature.

The search runs at each key. That took about 50 ms for the sample season, and 0.6 s for a whole year
with no restrictions against 68 round trips and pairs.

## The code

site/src/rules/ has the rules, with no state or markup, and site/src/views/ has the screens.
wording.stet and findings.stet turn one into words for the other, and state.stet saves the data.

The page uses Stet's look, data table, tabs, dialogs, toasts, tooltips and icons. The comparisons
are a plain list and not a data table, since each is a sentence with a ticket, and a record has to
print all of them with no pages.
