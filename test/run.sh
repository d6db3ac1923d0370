#!/bin/sh
# Tests the output and exit codes of the built program, $PROGRAM. It runs in an empty folder.
set -eu

# Runs a command, saves what it prints in the files out and err, and checks its exit code.
expect_exit() {
  expected_code=$1
  shift
  code=0
  "$@" > out 2> err || code=$?
  if [ "$code" != "$expected_code" ]; then
    echo "$*: expected exit code $expected_code, but got $code: $(cat err)"
    exit 1
  fi
}

expect_text() {
  grep -qF -- "$2" "$1" || { echo "expected '$2' in $1, but got: $(cat "$1")"; exit 1; }
}

cat > rules <<'END'
severity A advise "must be {remedy}"
topic rig "Rig"
defect bent say "{is|are} bent"
remedy replace "replaced"
part mast "mast"
END

echo '1 mast bent A replace' > findings
expect_exit 0 "$PROGRAM" findings rules
expect_text out 'The mast is bent, and must be replaced.'

echo '2 boom bent A replace' >> findings
expect_exit 1 "$PROGRAM" findings rules
expect_text out 'Line 2: 2 boom bent A replace'

expect_exit 2 "$PROGRAM" missing rules
expect_text err 'no such file or folder'

printf '1 mast bent A replace \351\n' > latin
expect_exit 2 "$PROGRAM" - rules < latin
expect_text err "standard input isn't UTF-8"

if [ -w /dev/full ]; then
  expect_exit 3 sh -c '"$PROGRAM" findings rules > /dev/full'
  expect_text err 'the output is incomplete'
fi

expect_exit 0 "$PROGRAM" --help
expect_text out usage
