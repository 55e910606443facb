#!/bin/sh
# Runs the README's example on the built program, $PROGRAM, and checks that it prints what's shown.
set -eu
readme="$(dirname "$0")/../README.md"

# Prints the README's fenced blocks in this language.
blocks() { sed -n "/^\`\`\`$1\$/,/^\`\`\`\$/p" "$readme" | grep -v '^```'; }

mkdir bin example
ln -s "$PROGRAM" bin/stands
blocks sh > commands
blocks text > shown

# The example ends with a shortage.
code=0
(PATH="$PWD/bin:$PATH" && cd example && sh -e ../commands) > printed || code=$?
diff shown printed
[ "$code" = 1 ]
