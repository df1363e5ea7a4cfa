Approval record · Chicago ⇄ San Diego · as of Mar 1, 2027 SUNNY · Beach Escape · $289 Round trip · Feb 1 – Apr 30, 2028 · Out Tue–Sun; home any day · Book 7 days ahead · 2 to 30 nights over a Saturday night · Nonrefundable Approved Approved by Ada on Mar 1, 2027.
Finding Only vacationers in the sample would buy this fare. It would take 142 of the 155 sample vacation trips. 424 new passengers bring a gain of $122,536. 144 passengers trade down, at a loss of $13,824. Net gain of $108,712.
Contradictory restrictions None were found.
Fares that it undercuts STAY Long Stay Undercut SUNNY is $40 less on 226 pairs of dates, with refund terms no worse. STAY still sells trips that break SUNNY's departure days. Tue Feb 1 to Tue Feb 8 7 nights, booked Jan 11 (21 days ahead) SUNNY $289 STAY $329 MAIN Main Saver Undercut SUNNY is $166 less on 296 pairs of dates, with refund terms no worse. MAIN still sells trips that break SUNNY's Saturday-night rule. Tue Feb 1 to Sun Feb 6 5 nights, booked Jan 18 (14 days ahead) SUNNY $289 MAIN $455 HALF + HALF Two one-way tickets Undercut SUNNY is $241 less on 296 pairs of dates, with refund terms no worse. HALF + HALF still sells trips that break SUNNY's minimum stay and Saturday-night rule. Tue Feb 1 to Sun Feb 6 5 nights, booked Jan 25 (7 days ahead) SUNNY $289 HALF + HALF $530 BIZ Business Saver Undercut on price only SUNNY is $351 less on 296 pairs of dates, but its refund terms fall short: nonrefundable, against refundable less $100. Tue Feb 1 to Sun Feb 6 5 nights, booked Jan 25 (7 days ahead) SUNNY $289 BIZ $640 FLEX Anytime Undercut on price only SUNNY is $631 less on 296 pairs of dates, but its refund terms fall short: nonrefundable, against fully refundable. Tue Feb 1 to Sun Feb 6 5 nights, booked Jan 25 (7 days ahead) SUNNY $289 FLEX $920
Who could switch Last-minute friends · 13 of 13 vacation trips Buys it, and would otherwise stay home: nothing else suits within their $350 limit. Net gain of $15,028 Fri Feb 4 to Sun Feb 6 2 nights, booked Jan 28 (7 days ahead) SUNNY $289 HALF + HALF $530 Weekend couple · 49 of 49 vacation trips Switches, and saves up to $166. Net gain of $27,524 Thu Feb 3 to Sun Feb 6 3 nights, booked Jan 13 (21 days ahead) SUNNY $289 MAIN $455 Family · 36 of 36 vacation trips Switches, and saves up to $40. Net gain of $29,772 Fri Feb 4 to Fri Feb 11 7 nights, booked Dec 6 (60 days ahead) SUNNY $289 STAY $329 Retirees · 44 of 44 vacation trips Switches, and saves up to $40. Net gain of $36,388 Tue Feb 1 to Mon Feb 14 13 nights, booked Dec 18 (45 days ahead) SUNNY $289 STAY $329
Fares on sale at the time FLEX $920 Round trip · Mar 1, 2027 – Feb 29, 2028 · Fully refundable BIZ $640 Round trip · Mar 1, 2027 – Feb 29, 2028 · Book 3 days ahead · Refundable less $100 MAIN $455 Round trip · Mar 1, 2027 – Feb 29, 2028 · Book 14 days ahead · At least 2 nights · Nonrefundable STAY $329 Round trip · Mar 1, 2027 – Feb 29, 2028 · Book 21 days ahead · 7 to 30 nights over a Saturday night · Nonrefundable HALF $265 One way · Mar 1, 2027 – Feb 29, 2028 · Book 7 days ahead · Nonrefundable HOP $119 One way · Mar 1 – Jun 30, 2027 · Fly Tue, Wed · Book 21 days ahead · Nonrefundable
Travelers at the time Executive, on business. Leaves Monday to Thursday, stays 0 or 1 night and books 2 days ahead. Only buys refundable tickets. 5 passengers a trip, with no limit. Sales rep, on business. Leaves Monday to Wednesday, stays 1 or 2 nights and books 7 days ahead. 5 passengers a trip, with no limit. Consultant, on business. Leaves on Monday, stays 3 or 4 nights and books 14 days ahead. 5 passengers a trip, with no limit. Conference speaker, on business. Leaves Monday to Tuesday, stays 3 nights and books 30 days ahead. 5 passengers a trip, with no limit. Field engineer, on business. Leaves on Monday, stays 11 nights and books 14 days ahead. 5 passengers a trip, with no limit. Last-minute friends, on vacation. Leaves on Friday, stays 2 nights and books 7 days ahead. 4 passengers a trip, with a limit of $350 each. Weekend couple, on vacation. Leaves Thursday to Friday, stays 3 or 4 nights and books 21 days ahead. 4 passengers a trip, with a limit of $455 each. Student, on vacation. Leaves on Tuesday, stays 3 nights and books 30 days ahead. 4 passengers a trip, with a limit of $350 each. Family, on vacation. Leaves Friday to Sunday, stays 7 nights and books 60 days ahead. 4 passengers a trip, with a limit of $350 each. Retirees, on vacation. Leaves Tuesday to Wednesday, stays 13 or 14 nights and books 45 days ahead. 4 passengers a trip, with a limit of $350 each.
