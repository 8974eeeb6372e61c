#!/bin/sh
# Runs the built program on apps far larger than a real one, whose stacks could never be listed.
set -e

# Usage: check EXIT_CODE HEADLINE [OPTION], with the description on standard input.
check() {
  code=0
  "$PROGRAM" $3 > report.txt || code=$?
  headline=$(head -n 1 report.txt)
  if [ "$code" != "$1" ] || [ "$headline" != "$2" ]; then
    echo "expected $1 and \"$2\", but got $code and \"$headline\"" >&2
    exit 1
  fi
}

# 100,000 nested screens, which all have to return before Home pushes the screen that's named.
nested() {
  awk -v prize="$1" 'BEGIN {
    print "screen Home 1 MB\ntap go -> push S1\non done -> push " prize "\nscreen Big 500 MB"
    for (i = 1; i < 100000; i++)
      print "screen S" i " 1 KB\ntap go -> push S" i + 1 "\non done -> return done"
    print "screen S100000 1 KB\ntap end -> return done"
  }'
}
nested Big | check 0 "Bounded: the stack holds at most 501 MB."
[ "$(grep -c ', tap ' report.txt)" = 100001 ]  # a push for each screen, and one return
nested Big |
  check 0 "Within budget: the stack holds at most 501 MB, and 501 MB is allowed." --budget=501
nested Big | grep -v '^on done -> push' |
  check 3 "Unsure: the stack holds at most 101 MB as written, but a screen is never shown."
[ "$(grep '^  .* is never shown$' report.txt)" = '  Big is never shown' ]
nested Home | check 1 "Unbounded: a loop adds 1 MB each time it's repeated."

# 2^50,000 stacks, with each screen at the highest cost that's allowed.
awk 'BEGIN {
  for (i = 1; i <= 50000; i++)
    for (side = 0; side < 2; side++) {
      print "screen S" i "_" side " 1000000 MB"
      if (i == 1) print "tap switch -> replace S1_" 1 - side
      if (i < 50000) print "tap left -> push S" i + 1 "_0\ntap right -> push S" i + 1 "_1"
    }
}' > heavy.nav
check 0 "Bounded: the stack holds at most 50000000000 MB." < heavy.nav
check 4 "Over budget: the stack can hold 50000000000 MB, but only 1000000 MB is allowed." \
  --budget=1000000 < heavy.nav

# The only way to the peak takes over 2^50,000 taps.
awk 'BEGIN {
  print "screen Home 1 MB\ntap go -> push A0\non done -> push Big\nscreen Big 500 MB"
  for (i = 0; i < 50000; i++) {
    print "screen A" i " 1 KB\ntap go -> push A" i + 1 "\non done -> replace B" i
    print "screen B" i " 1 KB\ntap go -> push A" i + 1 "\non done -> return done"
  }
  print "screen A50000 1 KB\ntap end -> return done"
}' | check 0 "Bounded: the stack holds at most 501 MB."
[ "$(wc -l < report.txt)" -lt 500000 ]

# A menu and 50,000 tabs replace one another, so each of them can return all of 10 results.
awk 'BEGIN {
  print "screen Home 1 MB\ntap open -> push Menu\non r7 -> push Big\nscreen Big 500 MB"
  print "screen Menu 1 MB"
  for (i = 0; i < 50000; i++) print "tap t" i " -> replace T" i
  for (i = 0; i < 50000; i++)
    print "screen T" i " 2 MB\ntap menu -> replace Menu\ntap pick -> return r" i % 10
}' | check 0 "Bounded: the stack holds at most 501 MB."

# A ring of 100,000 screens, all of which each repetition leaves behind.
awk 'BEGIN {
  for (i = 0; i < 100000; i++) print "screen S" i " 1 MB\ntap go -> push S" (i + 1) % 100000
}' | check 1 "Unbounded: a loop adds 100000 MB each time it's repeated."
[ "$(grep -c '^  S[0-9]*  *1 MB$' report.txt)" = 100000 ]
[ "$(grep -c ' never returns$' report.txt)" = 100000 ]

# README.md's busy app: 100,000 screens with five taps and one `on` each. They replace one another
# from all over the app, so each of them can return all of eight results.
awk 'BEGIN {
  print "screen Home 1 MB\ntap open -> push S0\non r7 -> push Big\nscreen Big 500 MB"
  for (i = 0; i < 100000; i++) {
    print "screen S" i " 2 MB\ntap next -> replace S" (i + 1) % 100000
    for (t = 2; t <= 4; t++) print "tap t" t " -> replace S" (i * t * 7919 + t * t) % 100000
    print "tap done -> return r" i % 8 "\non r" i % 8 " -> home"
  }
}' | check 3 "Unsure: the stack holds at most 501 MB as written, but a result never arrives."
grep -qx '  S0 returns r0, r1, r2, r3, r4, r5, r6, r7' report.txt
[ "$(grep -c ' never receives r' report.txt)" = 100000 ]  # since none of them pushes

# A chain of 100,000 screens that can each go back to the first, which opens it as it's told.
going_back() {
  awk -v opening="$1" 'BEGIN {
    print "screen First 1 MB\ntap go -> " opening " S1"
    for (i = 1; i < 100000; i++) {
      print "screen S" i " 1 MB\ntap leave -> back to First"
      if (i < 99999) print "tap go -> push S" i + 1
    }
  }'
}
going_back push | check 0 "Bounded: the stack holds at most 100000 MB."
[ "$(grep -c ' goes back to First$' report.txt)" = 99999 ]
misses="as written, but going back can miss its screen."
going_back replace | check 3 "Unsure: the stack holds at most 99999 MB $misses"
[ "$(grep -c ' can miss First$' report.txt)" = 99999 ]

# Only the last screen goes back, so the one miss is 100,000 taps from launch.
going_back replace | grep -v '^tap leave' | { cat; echo 'tap leave -> back to First'; } |
  check 3 "Unsure: the stack holds at most 99999 MB $misses"
grep -qx '  100000. On S99999, tap leave' report.txt

# 100,000 different names are cheap if no flow goes back to many. Each screen names the one before.
awk 'BEGIN {
  print "screen S0 1 MB\ntap leave -> back to S0"
  for (i = 1; i < 100000; i++)
    print "tap go -> push S" i "\nscreen S" i " 1 MB\ntap leave -> back to S" i - 1
}' | check 3 "Unsure: the stack holds at most 100000 MB $misses"
[ "$(grep '^  .* can miss ' report.txt)" = '  S0 can miss S0' ]

# Usage: refuse LINE MESSAGE, for an app whose first line names Pay, and whose last comes 100,000
# screens later.
refuse() {
  code=0
  { echo 'start Pay'; nested Big; printf "$1\n"; } | "$PROGRAM" 2> error.txt || code=$?
  if [ "$code" != 2 ] || [ "$(cat error.txt)" != "screenstack: $2" ]; then
    echo "expected 2 and $2, but got $code and $(cat error.txt)" >&2
    exit 1
  fi
}
refuse 'screen Pay\342\200\213 2 MB' \
  'line 1: "Pay" looks like "Pay<U+200B>" on line 300005, but is spelled differently'
refuse 'Screen Pay 2 MB' 'line 300005: expected screen, tap, on, start or home, but found "Screen"'
