# A payments app whose stack is bounded.
start Splash
home Home

screen Splash 3 MB
  tap Continue -> replace Home

screen Home 14 MB
  tap Send money -> push Amount
  tap History -> push History
  on paid -> push Receipt

screen Amount 6 MB
  tap Next -> replace Confirm
  tap Cancel -> return

screen Confirm 8 MB
  tap Pay -> push Pin
  on ok -> return paid

screen Pin 800 KB
  tap Enter -> return ok
  tap Forgot -> home

screen Receipt 9.5 MB
  tap Share -> push Share
  tap Done -> home

screen Share 22 MB
  tap Back -> return

screen History 18 MB
  tap Back -> return
