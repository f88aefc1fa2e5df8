records,status,name,shortened_forms,candidates,example
3,unknown,JOE'S PIZZERIA,JOES PIZZ,,TST* JOE'S PIZZERIA NEW YORK
"1","ambiguous","BLUE BOT","","M1; P1","SQ *BLUE BOT OAKLAND"
1,unknown,KNITWITS,,,PAYPAL *KNITWITS 4029357733
1,not_partner,BLUE BOTANY,,M1,BLUE BOTANY LONDON
1,no_merchant,,,,PAYPAL *
