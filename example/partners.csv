id,name,outlets
P1,Blue Bottle Coffee,
P2,Starbucks,
P2,SBUX,
P3,Whole Foods Market,
P4,7-Eleven,
P5,PayPal,
P6,Café Müller,
P7,Marriott,yes
P8,Joseph's Pizza Company,
