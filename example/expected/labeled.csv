id,amount,description,split_status,split_partner,split_before_intermediary,split_intermediary,split_before_merchant,split_merchant,split_before_branch,split_branch,split_before_town,split_town,split_ending
1,4.50,SQ *BLUE BOTTLE COFFEE #12 OAKLAND CA,partner,P1,,SQ, *,BLUE BOTTLE COFFEE, #,12, ,OAKLAND CA,
2,5.25,SQ *BLUE BOTTLOAKLAND,partner_shortened,P1,,SQ, *,BLUE BOTTL,,,,OAKLAND,
3,18.00,SQ *BLUE BOT OAKLAND,ambiguous,,,SQ, *,BLUE BOT,,, ,OAKLAND,
4,3.95,STARBUCKS STORE 00421 SEATTLE WA,partner,P2,,,,STARBUCKS, ,STORE 00421, ,SEATTLE WA,
5,6.10,SBUX0042NEW YORK,partner,P2,,,,SBUX,,0042,,NEW YORK,
6,54.20,WHOLE FOODS MSAN FRANC,partner_shortened,P3,,,,WHOLE FOODS M,,,,SAN FRANC,
7,2.99,7-ELEVEN 3301 LITTLE NECK,partner,P4,,,,7-ELEVEN, ,3301, ,LITTLE NECK,
8,12.00,PAYPAL *,no_merchant,,,PAYPAL,,,,,,, *
9,7.80,SumUp *Cafe Muller Zurich,partner,P6,,SumUp, *,Cafe Muller,,, ,Zurich,
10,21.00,TST* JOE'S PIZZERIA NEW YORK,unknown,,,TST,* ,JOE'S PIZZERIA,,, ,NEW YORK,
11,14.00,TST* JOES PIZZNEW YORK,unknown,,,TST,* ,JOES PIZZ,,,,NEW YORK,
12,16.50,JOES PIZZERIA #2 YORK,unknown,,,,,JOES PIZZERIA, #,2, ,YORK,
13,30.00,PAYPAL *KNITWITS 4029357733,unknown,,,PAYPAL, *,KNITWITS, ,4029357733,,,
14,25.00,BLUE BOTANY LONDON,not_partner,,,,,BLUE BOTANY,,, ,LONDON,
15,189.00,MARRIOTT DOWNTOWN SEATTLE WA,partner,P7,,,,MARRIOTT, ,DOWNTOWN, ,SEATTLE WA,
