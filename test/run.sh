#!/bin/sh
# Tests the output and exit codes of the built program, $PROGRAM. It runs in an empty folder.
set -eu

# Runs a command, saves what it prints in the files out and err, and checks its exit code.
expect_exit() {
  expected_code=$1
  shift
  code=0
  "$@" > out 2> err || code=$?
  if [ "$code" != "$expected_code" ]; then
    echo "$*: expected exit code $expected_code, but got $code: $(cat err)"
    exit 1
  fi
}

expect_text() {
  grep -qF -- "$2" "$1" || { echo "expected '$2' in $1, but got: $(cat "$1")"; exit 1; }
}

cat > drawing.txt <<'END'
+- Fragile -+
| Wrap      | Ship
+-----------+
END
cat > expected <<'END'
Rules
  If a product is Fragile:
    Wrap
  If a product is not Fragile:
    Ship
END
expect_exit 0 "$PROGRAM" drawing.txt
diff expected out

# Not every system has this device, on which every write fails.
if [ -c /dev/full ]; then
  expect_exit 3 sh -c '"$PROGRAM" drawing.txt > /dev/full'
  expect_text err 'the output is incomplete'

  printf 'sku,traits\nA,\n' > list.csv
  expect_exit 3 sh -c '"$PROGRAM" --csv drawing.txt list.csv > /dev/full'
  expect_text err 'the output is incomplete'
fi

expect_exit 2 "$PROGRAM"

expect_exit 2 "$PROGRAM" missing
expect_text err 'no such file or folder'

expect_exit 0 "$PROGRAM" --help
expect_text out usage
