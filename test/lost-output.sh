#!/bin/sh
# A report that couldn't be written mustn't exit as if it had given a verdict.
if [ ! -w /dev/full ]; then
  echo "there's no /dev/full to write to" > "$SKIP_FILE"
  exit 0
fi

# Usage: check LINE [OPTION], for an app whose one screen has that line.
check() {
  code=0
  printf 'screen A 1 MB\n%s\n' "$1" | "$PROGRAM" $2 > /dev/full 2> error.txt || code=$?
  if [ "$code" != 2 ] || ! grep -q '^screenstack: the report is incomplete' error.txt; then
    echo "expected 2 and a complaint, but got $code and \"$(cat error.txt)\"" >&2
    exit 1
  fi
}

check 'tap x -> return'               # bounded
check 'tap x -> push A'               # unbounded
check 'on x -> home'                  # unsure
check 'tap x -> return' --budget=1    # within budget
check 'tap x -> return' --budget=0.5  # over budget
