id,amount,description
1,4.50,SQ *BLUE BOTTLE COFFEE #12 OAKLAND CA
2,5.25,SQ *BLUE BOTTLOAKLAND
3,18.00,SQ *BLUE BOT OAKLAND
4,3.95,STARBUCKS STORE 00421 SEATTLE WA
5,6.10,SBUX0042NEW YORK
6,54.20,WHOLE FOODS MSAN FRANC
7,2.99,7-ELEVEN 3301 LITTLE NECK
8,12.00,PAYPAL *
9,7.80,SumUp *Cafe Muller Zurich
10,21.00,TST* JOE'S PIZZERIA NEW YORK
11,14.00,TST* JOES PIZZNEW YORK
12,16.50,JOES PIZZERIA #2 YORK
13,30.00,PAYPAL *KNITWITS 4029357733
14,25.00,BLUE BOTANY LONDON
15,189.00,MARRIOTT DOWNTOWN SEATTLE WA
