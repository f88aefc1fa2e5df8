source,description
east,STARBUCKS             EMERYVILLE   CA
east,SQ *WHOLE FOODS MARKET800-555-0199 WA
east,TST* JOES PIZZERIA ANDLITTLE NECK  NY
west,STARBUCKS SEATTLE WA US
west,JOES PIZZERIA AND GRILL NEW YORK NY 10001
north,WHOLE FOODS MARKET SAN
south,SBUX0042NEW YORK
