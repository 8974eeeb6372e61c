# A receipt that opens a new payment on top of itself.
screen Home 14 MB
  tap Send money -> push Amount

screen Amount 6 MB
  tap Pay -> push Pin
  on ok -> replace Receipt

screen Pin 800 KB
  tap Enter -> return ok

screen Receipt 9.5 MB
  tap Pay again -> push Amount
  tap Done -> home
