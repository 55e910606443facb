#!/bin/sh
# Tests the output and exit codes of the built program, $PROGRAM. It runs in an empty folder.
set -eu

# Runs a command, saves what it prints in the files out and err, and checks its exit code.
expect_exit() {
  expected_code=$1
  shift
  code=0
  "$@" > out 2> err || code=$?
  if [ "$code" != "$expected_code" ]; then
    echo "$*: expected exit code $expected_code, but got $code: $(cat err)"
    exit 1
  fi
}

expect_text() {
  grep -qF -- "$2" "$1" || { echo "expected '$2' in $1, but got: $(cat "$1")"; exit 1; }
}

mkdir -p library/Bolero/Durand
echo piccolo > 'library/Bolero/Durand/Flute 3 and Piccolo.pdf'

expect_exit 0 "$PROGRAM" parts library
expect_text out 'Flute 3, Piccolo'

expect_exit 2 "$PROGRAM" parts missing
expect_text err 'no such file or folder'

expect_exit 0 "$PROGRAM" --help
expect_text out usage

printf 'stand Flutes\n  Dee: Piccolo\npiece Bolero\nedition Durand\n' > concert
copy='01 Bolero [Durand] Flute 3 and Piccolo.pdf'
expect_exit 0 "$PROGRAM" fill concert library folders
cmp "folders/Flutes/$copy" 'library/Bolero/Durand/Flute 3 and Piccolo.pdf'

# An app that has a copy open for writing can still save its markings after a fill.
sed 's/Piccolo/Tuba/' concert > reseated
exec 3>> "folders/Flutes/$copy"
expect_exit 1 "$PROGRAM" fill reseated library folders 3>&-
echo pencil >&3
exec 3>&-
expect_text out 'no Tuba for Dee at Flutes'
expect_text "folders/Flutes/Set aside/$copy" pencil

expect_exit 0 "$PROGRAM" fill concert library folders
expect_text "folders/Flutes/$copy" pencil

# A link where a stand's folder belongs isn't followed.
mkdir linked
ln -s ../library/Bolero/Durand linked/Flutes
expect_exit 2 "$PROGRAM" fill concert library linked
[ "$(ls library/Bolero/Durand)" = 'Flute 3 and Piccolo.pdf' ]

# A report that can't be written is never taken for one that was, even if it has a shortage.
if [ -c /dev/full ]; then
  for seating in reseated concert; do
    expect_exit 4 sh -c '"$0" preview "$1" library > /dev/full' "$PROGRAM" "$seating"
    expect_text err "the report couldn't be written"
  done
fi
