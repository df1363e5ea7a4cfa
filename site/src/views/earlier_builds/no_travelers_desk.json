{"route":"Chicago ⇄ San Diego","fares":[{"code":"FLEX","name":"Anytime","kind":"round_trip","price":920.00,"season":{"first":20878,"last":21243},"blackouts":[],"out_days":{"ticked":[true,true,true,true,true,true,true]},"home_days":{"ticked":[true,true,true,true,true,true,true]},"advance_days":0,"stay":{"min_nights":0,"needs_saturday":false},"refund":"in_full"},{"code":"BIZ","name":"Business Saver","kind":"round_trip","price":640.00,"season":{"first":20878,"last":21243},"blackouts":[],"out_days":{"ticked":[true,true,true,true,true,true,true]},"home_days":{"ticked":[true,true,true,true,true,true,true]},"advance_days":3,"stay":{"min_nights":0,"needs_saturday":false},"refund":{"less_fee":100.00}},{"code":"MAIN","name":"Main Saver","kind":"round_trip","price":455.00,"season":{"first":20878,"last":21243},"blackouts":[],"out_days":{"ticked":[true,true,true,true,true,true,true]},"home_days":{"ticked":[true,true,true,true,true,true,true]},"advance_days":14,"stay":{"min_nights":2,"needs_saturday":false},"refund":"nonrefundable"},{"code":"STAY","name":"Long Stay","kind":"round_trip","price":329.00,"season":{"first":20878,"last":21243},"blackouts":[],"out_days":{"ticked":[true,true,true,true,true,true,true]},"home_days":{"ticked":[true,true,true,true,true,true,true]},"advance_days":21,"stay":{"min_nights":7,"max_nights":30,"needs_saturday":true},"refund":"nonrefundable"},{"code":"HALF","name":"Simple One Way","kind":"one_way","price":265.00,"season":{"first":20878,"last":21243},"blackouts":[],"out_days":{"ticked":[true,true,true,true,true,true,true]},"home_days":{"ticked":[true,true,true,true,true,true,true]},"advance_days":7,"stay":{"min_nights":0,"needs_saturday":false},"refund":"nonrefundable"},{"code":"HOP","name":"Midweek Hop","kind":"one_way","price":119.00,"season":{"first":20878,"last":20999},"blackouts":[],"out_days":{"ticked":[false,true,true,false,false,false,false]},"home_days":{"ticked":[false,true,true,false,false,false,false]},"advance_days":21,"stay":{"min_nights":0,"needs_saturday":false},"refund":"nonrefundable"}],"approvals":[{"route":"Chicago ⇄ San Diego","fare":{"code":"SUNNY","name":"Beach Escape","kind":"round_trip","price":289.00,"season":{"first":20970,"last":21061},"blackouts":[],"out_days":{"ticked":[true,true,true,true,true,true,true]},"home_days":{"ticked":[true,true,true,true,true,true,true]},"advance_days":7,"stay":{"min_nights":2,"max_nights":30,"needs_saturday":false},"refund":"nonrefundable"},"existing":[{"code":"FLEX","name":"Anytime","kind":"round_trip","price":920.00,"season":{"first":20878,"last":21243},"blackouts":[],"out_days":{"ticked":[true,true,true,true,true,true,true]},"home_days":{"ticked":[true,true,true,true,true,true,true]},"advance_days":0,"stay":{"min_nights":0,"needs_saturday":false},"refund":"in_full"},{"code":"BIZ","name":"Business Saver","kind":"round_trip","price":640.00,"season":{"first":20878,"last":21243},"blackouts":[],"out_days":{"ticked":[true,true,true,true,true,true,true]},"home_days":{"ticked":[true,true,true,true,true,true,true]},"advance_days":3,"stay":{"min_nights":0,"needs_saturday":false},"refund":{"less_fee":100.00}},{"code":"MAIN","name":"Main Saver","kind":"round_trip","price":455.00,"season":{"first":20878,"last":21243},"blackouts":[],"out_days":{"ticked":[true,true,true,true,true,true,true]},"home_days":{"ticked":[true,true,true,true,true,true,true]},"advance_days":14,"stay":{"min_nights":2,"needs_saturday":false},"refund":"nonrefundable"},{"code":"STAY","name":"Long Stay","kind":"round_trip","price":329.00,"season":{"first":20878,"last":21243},"blackouts":[],"out_days":{"ticked":[true,true,true,true,true,true,true]},"home_days":{"ticked":[true,true,true,true,true,true,true]},"advance_days":21,"stay":{"min_nights":7,"max_nights":30,"needs_saturday":true},"refund":"nonrefundable"},{"code":"HALF","name":"Simple One Way","kind":"one_way","price":265.00,"season":{"first":20878,"last":21243},"blackouts":[],"out_days":{"ticked":[true,true,true,true,true,true,true]},"home_days":{"ticked":[true,true,true,true,true,true,true]},"advance_days":7,"stay":{"min_nights":0,"needs_saturday":false},"refund":"nonrefundable"},{"code":"HOP","name":"Midweek Hop","kind":"one_way","price":119.00,"season":{"first":20878,"last":20999},"blackouts":[],"out_days":{"ticked":[false,true,true,false,false,false,false]},"home_days":{"ticked":[false,true,true,false,false,false,false]},"advance_days":21,"stay":{"min_nights":0,"needs_saturday":false},"refund":"nonrefundable"}],"signature":{"by":"Ada","reason":"Matches a rival","on":20878},"summary":{"headline":"Business travelers would buy this fare","points":["It would take 152 of the 161 sample vacation trips.","It would take 98 of the 242 sample business trips.","For trips in its season, it's better in every way than STAY."],"short_trip":{"sentence":"This fare is open to short weekday trips, such as this one, which costs more on every existing offer that allows it.","ticket":{"leaves":"Tue Jun 1","returns":"Thu Jun 3","details":"2 nights, booked May 18 (14 days ahead)","prices":[["SUNNY","$289"],["MAIN","$455"]]}},"contradictions":[]}}]}
