{"route":"Chicago ⇄ San Diego","fares":[{"code":"FLEX","name":"Anytime","kind":"round_trip","price":920.00,"season":{"first":20878,"last":21243},"blackouts":[],"out_days":{"ticked":[true,true,true,true,true,true,true]},"home_days":{"ticked":[true,true,true,true,true,true,true]},"advance_days":0,"stay":{"min_nights":0,"needs_saturday":false},"refund":"in_full"},{"code":"BIZ","name":"Business Saver","kind":"round_trip","price":640.00,"season":{"first":20878,"last":21243},"blackouts":[],"out_days":{"ticked":[true,true,true,true,true,true,true]},"home_days":{"ticked":[true,true,true,true,true,true,true]},"advance_days":3,"stay":{"min_nights":0,"needs_saturday":false},"refund":{"less_fee":100.00}},{"code":"MAIN","name":"Main Saver","kind":"round_trip","price":455.00,"season":{"first":20878,"last":21243},"blackouts":[],"out_days":{"ticked":[true,true,true,true,true,true,true]},"home_days":{"ticked":[true,true,true,true,true,true,true]},"advance_days":14,"stay":{"min_nights":2,"needs_saturday":false},"refund":"nonrefundable"},{"code":"STAY","name":"Long Stay","kind":"round_trip","price":329.00,"season":{"first":20878,"last":21243},"blackouts":[],"out_days":{"ticked":[true,true,true,true,true,true,true]},"home_days":{"ticked":[true,true,true,true,true,true,true]},"advance_days":21,"stay":{"min_nights":7,"max_nights":30,"needs_saturday":true},"refund":"nonrefundable"},{"code":"HALF","name":"Simple One Way","kind":"one_way","price":265.00,"season":{"first":20878,"last":21243},"blackouts":[],"out_days":{"ticked":[true,true,true,true,true,true,true]},"home_days":{"ticked":[true,true,true,true,true,true,true]},"advance_days":7,"stay":{"min_nights":0,"needs_saturday":false},"refund":"nonrefundable"},{"code":"HOP","name":"Midweek Hop","kind":"one_way","price":119.00,"season":{"first":20878,"last":20999},"blackouts":[],"out_days":{"ticked":[false,true,true,false,false,false,false]},"home_days":{"ticked":[false,true,true,false,false,false,false]},"advance_days":21,"stay":{"min_nights":0,"needs_saturday":false},"refund":"nonrefundable"},{"code":"SUNNY","name":"Beach Escape","kind":"round_trip","price":289.00,"season":{"first":21215,"last":21304},"blackouts":[],"out_days":{"ticked":[false,true,true,true,true,true,true]},"home_days":{"ticked":[true,true,true,true,true,true,true]},"advance_days":7,"stay":{"min_nights":2,"max_nights":30,"needs_saturday":true},"refund":"nonrefundable"}],"approvals":[{"route":"Chicago ⇄ San Diego","fare":{"code":"SUNNY","name":"Beach Escape","kind":"round_trip","price":289.00,"season":{"first":21215,"last":21304},"blackouts":[],"out_days":{"ticked":[false,true,true,true,true,true,true]},"home_days":{"ticked":[true,true,true,true,true,true,true]},"advance_days":7,"stay":{"min_nights":2,"max_nights":30,"needs_saturday":true},"refund":"nonrefundable"},"existing":[{"code":"FLEX","name":"Anytime","kind":"round_trip","price":920.00,"season":{"first":20878,"last":21243},"blackouts":[],"out_days":{"ticked":[true,true,true,true,true,true,true]},"home_days":{"ticked":[true,true,true,true,true,true,true]},"advance_days":0,"stay":{"min_nights":0,"needs_saturday":false},"refund":"in_full"},{"code":"BIZ","name":"Business Saver","kind":"round_trip","price":640.00,"season":{"first":20878,"last":21243},"blackouts":[],"out_days":{"ticked":[true,true,true,true,true,true,true]},"home_days":{"ticked":[true,true,true,true,true,true,true]},"advance_days":3,"stay":{"min_nights":0,"needs_saturday":false},"refund":{"less_fee":100.00}},{"code":"MAIN","name":"Main Saver","kind":"round_trip","price":455.00,"season":{"first":20878,"last":21243},"blackouts":[],"out_days":{"ticked":[true,true,true,true,true,true,true]},"home_days":{"ticked":[true,true,true,true,true,true,true]},"advance_days":14,"stay":{"min_nights":2,"needs_saturday":false},"refund":"nonrefundable"},{"code":"STAY","name":"Long Stay","kind":"round_trip","price":329.00,"season":{"first":20878,"last":21243},"blackouts":[],"out_days":{"ticked":[true,true,true,true,true,true,true]},"home_days":{"ticked":[true,true,true,true,true,true,true]},"advance_days":21,"stay":{"min_nights":7,"max_nights":30,"needs_saturday":true},"refund":"nonrefundable"},{"code":"HALF","name":"Simple One Way","kind":"one_way","price":265.00,"season":{"first":20878,"last":21243},"blackouts":[],"out_days":{"ticked":[true,true,true,true,true,true,true]},"home_days":{"ticked":[true,true,true,true,true,true,true]},"advance_days":7,"stay":{"min_nights":0,"needs_saturday":false},"refund":"nonrefundable"},{"code":"HOP","name":"Midweek Hop","kind":"one_way","price":119.00,"season":{"first":20878,"last":20999},"blackouts":[],"out_days":{"ticked":[false,true,true,false,false,false,false]},"home_days":{"ticked":[false,true,true,false,false,false,false]},"advance_days":21,"stay":{"min_nights":0,"needs_saturday":false},"refund":"nonrefundable"}],"signature":{"by":"Ada","reason":"","on":20878},"summary":{"headline":"Only vacationers in the sample would buy this fare","points":["It would take 142 of the 155 sample vacation trips.","424 new passengers bring a gain of $122,536.","144 passengers trade down, at a loss of $13,824.","Net gain of $108,712."],"contradictions":[]},"travelers":[{"name":"Executive","purpose":"business","leaves":{"ticked":[true,true,true,true,false,false,false]},"min_nights":0,"max_nights":1,"days_ahead":2,"needs_refund":true,"passengers":5},{"name":"Sales rep","purpose":"business","leaves":{"ticked":[true,true,true,false,false,false,false]},"min_nights":1,"max_nights":2,"days_ahead":7,"needs_refund":false,"passengers":5},{"name":"Consultant","purpose":"business","leaves":{"ticked":[true,false,false,false,false,false,false]},"min_nights":3,"max_nights":4,"days_ahead":14,"needs_refund":false,"passengers":5},{"name":"Conference speaker","purpose":"business","leaves":{"ticked":[true,true,false,false,false,false,false]},"min_nights":3,"max_nights":3,"days_ahead":30,"needs_refund":false,"passengers":5},{"name":"Field engineer","purpose":"business","leaves":{"ticked":[true,false,false,false,false,false,false]},"min_nights":11,"max_nights":11,"days_ahead":14,"needs_refund":false,"passengers":5},{"name":"Last-minute friends","purpose":"vacation","leaves":{"ticked":[false,false,false,false,true,false,false]},"min_nights":2,"max_nights":2,"days_ahead":7,"needs_refund":false,"passengers":4,"limit":350.00},{"name":"Weekend couple","purpose":"vacation","leaves":{"ticked":[false,false,false,true,true,false,false]},"min_nights":3,"max_nights":4,"days_ahead":21,"needs_refund":false,"passengers":4,"limit":455.00},{"name":"Student","purpose":"vacation","leaves":{"ticked":[false,true,false,false,false,false,false]},"min_nights":3,"max_nights":3,"days_ahead":30,"needs_refund":false,"passengers":4,"limit":350.00},{"name":"Family","purpose":"vacation","leaves":{"ticked":[false,false,false,false,true,true,true]},"min_nights":7,"max_nights":7,"days_ahead":60,"needs_refund":false,"passengers":4,"limit":350.00},{"name":"Retirees","purpose":"vacation","leaves":{"ticked":[false,true,true,false,false,false,false]},"min_nights":13,"max_nights":14,"days_ahead":45,"needs_refund":false,"passengers":4,"limit":350.00}]}],"roster":{"travelers":[{"name":"Executive","purpose":"business","leaves":{"ticked":[true,true,true,true,false,false,false]},"min_nights":0,"max_nights":1,"days_ahead":2,"needs_refund":true,"passengers":5},{"name":"Sales rep","purpose":"business","leaves":{"ticked":[true,true,true,false,false,false,false]},"min_nights":1,"max_nights":2,"days_ahead":7,"needs_refund":false,"passengers":5},{"name":"Consultant","purpose":"business","leaves":{"ticked":[true,false,false,false,false,false,false]},"min_nights":3,"max_nights":4,"days_ahead":14,"needs_refund":false,"passengers":5},{"name":"Conference speaker","purpose":"business","leaves":{"ticked":[true,true,false,false,false,false,false]},"min_nights":3,"max_nights":3,"days_ahead":30,"needs_refund":false,"passengers":5},{"name":"Field engineer","purpose":"business","leaves":{"ticked":[true,false,false,false,false,false,false]},"min_nights":11,"max_nights":11,"days_ahead":14,"needs_refund":false,"passengers":5},{"name":"Last-minute friends","purpose":"vacation","leaves":{"ticked":[false,false,false,false,true,false,false]},"min_nights":2,"max_nights":2,"days_ahead":7,"needs_refund":false,"passengers":4,"limit":350.00},{"name":"Weekend couple","purpose":"vacation","leaves":{"ticked":[false,false,false,true,true,false,false]},"min_nights":3,"max_nights":4,"days_ahead":21,"needs_refund":false,"passengers":4,"limit":455.00},{"name":"Student","purpose":"vacation","leaves":{"ticked":[false,true,false,false,false,false,false]},"min_nights":3,"max_nights":3,"days_ahead":30,"needs_refund":false,"passengers":4,"limit":350.00},{"name":"Family","purpose":"vacation","leaves":{"ticked":[false,false,false,false,true,true,true]},"min_nights":7,"max_nights":7,"days_ahead":60,"needs_refund":false,"passengers":4,"limit":350.00},{"name":"Retirees","purpose":"vacation","leaves":{"ticked":[false,true,true,false,false,false,false]},"min_nights":13,"max_nights":14,"days_ahead":45,"needs_refund":false,"passengers":4,"limit":350.00}]}}
