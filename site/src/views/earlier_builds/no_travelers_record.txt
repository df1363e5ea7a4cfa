Approval record · Chicago ⇄ San Diego · as of Mar 1, 2027 SUNNY · Beach Escape · $289 Round trip · Jun 1 – Aug 31, 2027 · Book 7 days ahead · 2 to 30 nights · Nonrefundable Approved Approved by Ada on Mar 1, 2027. “Matches a rival”
Finding Business travelers would buy this fare. It would take 152 of the 161 sample vacation trips. It would take 98 of the 242 sample business trips. For trips in its season, it's better in every way than STAY. This fare is open to short weekday trips, such as this one, which costs more on every existing offer that allows it. Tue Jun 1 to Thu Jun 3 2 nights, booked May 18 (14 days ahead) SUNNY $289 MAIN $455
Contradictory restrictions None were found.
Fares that it undercuts STAY Long Stay Made pointless SUNNY is $40 less on 1,764 pairs of dates, and better in every way this season: it allows every trip that STAY does, and its refund terms are no worse. Tue Jun 1 to Tue Jun 8 7 nights, booked May 11 (21 days ahead) SUNNY $289 STAY $329 HALF + HOP Two one-way tickets Undercut SUNNY is $95 less on 136 pairs of dates, with refund terms no worse. HALF + HOP still sells trips that break SUNNY's minimum stay. Tue Jun 1 to Tue Jun 8 7 nights, booked May 18 (14 days ahead) SUNNY $289 HALF + HOP $384 HOP + HALF Two one-way tickets Undercut SUNNY is $95 less on 290 pairs of dates, with refund terms no worse. HOP + HALF still sells trips that break SUNNY's minimum stay. Tue Jun 1 to Thu Jun 3 2 nights, booked May 11 (21 days ahead) SUNNY $289 HOP + HALF $384 MAIN Main Saver Undercut SUNNY is $166 less on 2,204 pairs of dates, with refund terms no worse. MAIN still sells trips that break SUNNY's maximum stay. Tue Jun 1 to Thu Jun 3 2 nights, booked May 18 (14 days ahead) SUNNY $289 MAIN $455 HALF + HALF Two one-way tickets Undercut SUNNY is $241 less on 2,204 pairs of dates, with refund terms no worse. HALF + HALF still sells trips that break SUNNY's minimum stay. Tue Jun 1 to Thu Jun 3 2 nights, booked May 25 (7 days ahead) SUNNY $289 HALF + HALF $530 BIZ Business Saver Undercut on price only SUNNY is $351 less on 2,204 pairs of dates, but its refund terms fall short: nonrefundable, against refundable less $100. Tue Jun 1 to Thu Jun 3 2 nights, booked May 25 (7 days ahead) SUNNY $289 BIZ $640 FLEX Anytime Undercut on price only SUNNY is $631 less on 2,204 pairs of dates, but its refund terms fall short: nonrefundable, against fully refundable. Tue Jun 1 to Thu Jun 3 2 nights, booked May 25 (7 days ahead) SUNNY $289 FLEX $920
Fares that cost no more HOP + HOP Two one-way tickets Beats the new fare HOP + HOP is $51 less on 40 pairs of dates, with refund terms no worse. SUNNY still sells trips that break HOP + HOP's return days and advance purchase. Tue Jun 1 to Tue Jun 8 7 nights, booked May 11 (21 days ahead) SUNNY $289 HOP + HOP $238
Who could switch Sales rep · 38 of 77 business trips Tue Jun 1 to Thu Jun 3 2 nights, booked May 25 (7 days ahead) SUNNY $289 HALF + HALF $530 Consultant · 24 of 24 business trips Mon Jun 7 to Thu Jun 10 3 nights, booked May 24 (14 days ahead) SUNNY $289 MAIN $455 Conference speaker · 25 of 25 business trips Mon Jun 7 to Thu Jun 10 3 nights, booked May 8 (30 days ahead) SUNNY $289 MAIN $455 Field engineer · 11 of 11 business trips Mon Jun 7 to Fri Jun 18 11 nights, booked May 24 (14 days ahead) SUNNY $289 MAIN $455 Last-minute friends · 13 of 13 vacation trips Fri Jun 4 to Sun Jun 6 2 nights, booked May 28 (7 days ahead) SUNNY $289 HALF + HALF $530 Weekend couple · 52 of 52 vacation trips Thu Jun 3 to Sun Jun 6 3 nights, booked May 13 (21 days ahead) SUNNY $289 MAIN $455 Student · 13 of 13 vacation trips Tue Jul 6 to Fri Jul 9 3 nights, booked Jun 6 (30 days ahead) SUNNY $289 MAIN $455 Family · 36 of 36 vacation trips Fri Jun 4 to Fri Jun 11 7 nights, booked Apr 5 (60 days ahead) SUNNY $289 STAY $329 Retirees · 38 of 47 vacation trips Tue Jun 1 to Mon Jun 14 13 nights, booked Apr 17 (45 days ahead) SUNNY $289 STAY $329
Fares on sale at the time FLEX $920 Round trip · Mar 1, 2027 – Feb 29, 2028 · Fully refundable BIZ $640 Round trip · Mar 1, 2027 – Feb 29, 2028 · Book 3 days ahead · Refundable less $100 MAIN $455 Round trip · Mar 1, 2027 – Feb 29, 2028 · Book 14 days ahead · At least 2 nights · Nonrefundable STAY $329 Round trip · Mar 1, 2027 – Feb 29, 2028 · Book 21 days ahead · 7 to 30 nights over a Saturday night · Nonrefundable HALF $265 One way · Mar 1, 2027 – Feb 29, 2028 · Book 7 days ahead · Nonrefundable HOP $119 One way · Mar 1 – Jun 30, 2027 · Fly Tue, Wed · Book 21 days ahead · Nonrefundable
