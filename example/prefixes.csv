prefix,intermediary
SQ *,Square
TST*,Toast
PAYPAL *,PayPal
SUMUP,SumUp
