source,description,split_status,split_partner,split_before_intermediary,split_intermediary,split_before_merchant,split_merchant,split_before_branch,split_branch,split_before_town,split_town,split_ending
east,STARBUCKS             EMERYVILLE   CA,partner,P2,,,,STARBUCKS,,,             ,EMERYVILLE   CA,
east,SQ *WHOLE FOODS MARKET800-555-0199 WA,partner,P3,,SQ, *,WHOLE FOODS MARKET,,,,800-555-0199 WA,
east,TST* JOES PIZZERIA ANDLITTLE NECK  NY,unknown,,,TST,* ,JOES PIZZERIA AND,,,,LITTLE NECK  NY,
west,STARBUCKS SEATTLE WA US,partner,P2,,,,STARBUCKS,,, ,SEATTLE WA US,
west,JOES PIZZERIA AND GRILL NEW YORK NY 10001,unknown,,,,,JOES PIZZERIA AND GRILL,,, ,NEW YORK NY 10001,
north,WHOLE FOODS MARKET SAN,partner,P3,,,,WHOLE FOODS MARKET,,, ,SAN,
south,SBUX0042NEW YORK,partner,P2,,,,SBUX,,0042,,NEW YORK,
