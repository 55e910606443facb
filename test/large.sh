#!/bin/sh
# Fills a full orchestra's folders for a long program, moves one player, passes on bowings and
# prefers a type. PIECES and KILOBYTES make it larger.
set -eu
pieces=${PIECES:-20}
kilobytes=${KILOBYTES:-64}

# The count is printed with commas, as in "1,440 changes made."
expect_changes() {
  count=$(echo "$1" | sed -E ':again; s/([0-9])([0-9]{3})($|,)/\1,\2\3/; t again')
  grep -qxF "$count changes made." out || { echo "expected $count changes: $(tail -3 out)"; exit 1; }
}

winds='Flute Oboe Clarinet Bassoon Horn Trumpet Trombone Percussion'
strings='Violin_I Violin_II Viola Cello Bass'

for wind in $winds; do
  for chair in 1 2 3 4; do
    printf 'stand %s %s\n  %s player %s: %s %s\n' $wind $chair $wind $chair $wind $chair
  done
done > concert
for section in $strings; do
  for desk in 1 2 3 4 5 6 7 8; do
    echo "stand $section desk $desk"
    for side in outside inside; do echo "  $section $desk $side: $section $side"; done
  done
done >> concert

for piece in $(seq "$pieces"); do
  printf 'piece Dance %s\nedition Urtext\n' "$piece" >> concert
  edition="library/Dance $piece/Urtext"
  mkdir -p "$edition"
  for name in $strings $(for wind in $winds; do echo "${wind}s_1-2 ${wind}s_3-4"; done); do
    head -c "${kilobytes}k" /dev/urandom > "$edition/$name.pdf"
  done
done

"$PROGRAM" fill concert library folders > out
expect_changes $((72 * pieces))
grep -qx 'No shortages.' out
cmp 'library/Dance 1/Urtext/Horns_3-4.pdf' folders/Horn\ 4/*'1 Dance 1 [Urtext] Horns_3-4.pdf'

# Only the one stand's files are touched, and its marked copy survives.
others() {
  for stand in folders/*; do
    [ "$stand" = 'folders/Horn 4' ] || stat -c '%i %y %n' "$stand"/*
  done
}

others > before
for copy in folders/Horn\ 4/*'1 Dance 1 [Urtext]'*; do echo pencil >> "$copy"; done
sed 's/: Horn 4/: Horn 1/' concert > reseated
"$PROGRAM" fill reseated library folders > out
expect_changes $((2 * pieces))
others | cmp - before
tail -c 7 'folders/Horn 4/Set aside/'* | grep -qx pencil

# A leader bows every piece. Her seven other desks get the bowings, until they're dropped.
leader='Cello desk 1'
for copy in "folders/$leader"/*; do echo 'down bow' >> "$copy"; done
"$PROGRAM" bowings reseated library folders "$leader" > out
[ "$(grep -c '^  taken  ' out)" = "$pieces" ]
"$PROGRAM" fill reseated library folders > out
expect_changes $((7 * pieces))
diff -r "folders/$leader" 'folders/Cello desk 8'

"$PROGRAM" bowings reseated library folders "$leader" --drop > out
"$PROGRAM" fill reseated library folders > out
expect_changes $((7 * pieces))
cmp 'library/Dance 1/Urtext/Cello.pdf' 'folders/Cello desk 8/'*'1 Dance 1 [Urtext] Cello.pdf'

# The engraver's files arrive. They reach the stands only while no type is preferred.
for file in library/*/Urtext/*.pdf; do echo engraving > "${file%.pdf}.sib"; done
{ echo 'prefer pdf'; cat reseated; } > preferring
"$PROGRAM" plan preferring library folders > out
grep -qx 'The folders are up to date.' out
[ "$(grep -c '\.sib  *not needed, as other files fit better$' out)" = $((21 * pieces)) ]

"$PROGRAM" fill reseated library folders > out
expect_changes $((72 * pieces))
"$PROGRAM" fill preferring library folders > out
expect_changes $((72 * pieces))
[ "$(ls folders/*/ | grep -c '\.sib$')" = 0 ]
