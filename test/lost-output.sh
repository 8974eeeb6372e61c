#!/bin/sh
# A report that couldn't be written mustn't exit as if it had given a verdict.
if [ ! -w /dev/full ]; then
  echo "there's no /dev/full to write to" > "$SKIP_FILE"
  exit 0
fi

# These are bounded, unbounded and unsure.
for line in 'tap x -> return' 'tap x -> push A' 'on x -> home'; do
  code=0
  printf 'screen A 1 MB\n%s\n' "$line" | "$PROGRAM" > /dev/full 2> error.txt || code=$?
  if [ "$code" != 2 ] || ! grep -q '^screenstack: the report is incomplete' error.txt; then
    echo "expected 2 and a complaint, but got $code and \"$(cat error.txt)\"" >&2
    exit 1
  fi
done
