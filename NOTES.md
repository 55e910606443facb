# Notes

## Rules that must always hold
1. Every seated player gets each assigned part, under every title that has it, or an explicit shortage
   notice. Nobody is given another chair's music in its place.
2. All the parts for one piece come from the chosen edition.
3. A copy that a player has marked up is never overwritten or discarded, even if a fill is cut short.
4. After a seating change, only the copies that have to change are touched. A clean copy that gives way
   to a marked one counts as having to.
5. Previewing and planning change nothing, and if nobody touches a file meanwhile, a fill does just what
   its plan said. Nothing ever changes the library.
6. A fresh copy is exactly the bowings last taken for its own section, file and edition, or else the
   library's file. A command that's cut short leaves each file's old or new bowings whole.
7. A `prefer` line never gives a player a file that they wouldn't get without it.

## Other rules
These are the rules that neither SPEC.md nor README.md gives.

### How names are read
- `Horns 1-3` is a range, and `Horns 1, 3` a list. A chair's number is from 1 to 99. Numerals such as `Ⅱ`
  and `２` are read as II and 2.
- A letter from a to h after the instrument is a division, so a key needs "in", as in `Clarinet 1 in A`.
  Upper and outside mean a, and lower and inside mean b. "Div" and "divisi" count as "div.".
- `Violin, II` is Violin 2, `Violin 1, div. b` is Violin 1b, and `Violin I div. 1 and 2` is Violin 1a
  and 1b. An ordinal goes with the instrument after it, as in `Piccolo, 1st and 2nd Flutes`.
- A clarinet in E-flat or D is the E-flat Clarinet, and any other key leaves an instrument plain. Solo,
  offstage, banda and any unknown word make a different instrument, which isn't the plain one.
- Words after the part, as in `Horn 1 - Adagio`, or before an instrument that isn't known, as in
  `Adagio - Harmonium`, aren't a title. They make another instrument, which nobody plays. The piece's own
  title is dropped even there.

### More names that can't be read
- A name can't be read if its words could be a part of their own or belong to their neighbor, as in
  `Flute, Alto`, `Trumpets 1, 2 (offstage)`, `Trumpet 1 and Piccolo`, `Trombones 1-2 and Bass` or
  `Clarinet 2 and E-flat`.
- Nor can it if a number could be either instrument's, as in `Flutes 1 (Piccolo) and 2`, if its numerals
  aren't alike, as in `Violin I-2`, or if it has another script's digits. A second name for one instrument
  counts as another instrument, so `Flauto/Flute 2` and `Horn in F and Horn 2` can't be read.
- A file is skipped if its number could be a chair, a movement, a second download or just for sorting, as
  in `2 Violin`, `II - Violin`, `3 - Tuba` or `Harp (2)`. `03 - Tuba` and `3 - Tuba 1` are read.
- A file is skipped if its last title could belong to the part, as in `Alto - Flute`, `Wagner - Tuba` or
  `Offstage Brass - Trumpet 1`. `Wagner - 07 Tuba`, `Wagner - Flute 1` and `B - Flute 1` are read.
- In the rule against half of a doubling:
  - A key only follows "in" if its own instrument has an "in" before it, so
    `Horn in F, Bass Clarinet and Eb` can't be read.
  - An item that's one letter counts as a key, unless it goes on from a division, as in
    `Bass Clarinet 1a and b`.
  - Any size counts as a clarinet, a trombone or a tuba, even in one word, as in `Bassposaune`.

### Choosing files
- Pieces, editions, stands and players are matched whatever their case. A piece or an edition that the
  library lacks is refused, and an empty edition gives shortages.
- An empty file is skipped and reported, and a hidden one is ignored. A link that leaves the library, or
  loops, is refused by name, and stops the command even if that file isn't needed.
- A file with no number serves chair 1. A seat with no number or division isn't given a numbered or
  divided file: it's a shortage, which lists what the edition has.
- Under each title, the best file spells out the part exactly, then has most of that player's other
  parts, and then fewest of anyone else's. A part that's given several files, by a tie or by its titles,
  is listed under "Several files fit".
- For `prefer`, a name with no dot has no type, and a composer's name is a title like any other. So
  `Bizet - Horn 1.sib` stays beside `Horn 1.pdf`.
- A file's part that nobody plays is reported, but isn't a shortage. If nobody gets that file because of
  `prefer`, it's only listed as not needed.

### The folders
- One set of folders holds one concert. Filling it with another removes the clean copies of the last.
  Links inside the folders aren't followed.
- A new concert order renames copies. A piece that's played twice has two. They aren't tied to their
  performances: one that's at a place where the piece is still played stays there, so if both
  performances move up one, the two copies can change over.
- A clean copy is replaced when what's due changes, whether that's the library's file or bowings. One
  that was deleted is put back. One that has become empty is set aside, in case it's still being saved,
  and a fresh one is added.
- If the library's file is corrected after a copy was marked, the marked copy stays on the stand, and
  the librarian is told, unless bowings are due there. A fresh one isn't put beside it.
- A marked copy displaces a clean one even if that's newer, or was another player's. One that's empty,
  already in `Set aside` or on another stand displaces nothing.
- A copy in `Set aside` follows the players who last had it. One that's changed there is taken for those
  who last had that file on its stand, and is no more recent for the change. One that's put or renamed
  there by hand counts as leaving when that stand last had the file.
- Copies that are in folders now tie as the most recent, and so do those that one fill set aside. If none
  is the stand's own, the one on the stand that was first filled wins. Stands choose in concert order.
  Markings that follow nobody come back in the order of their names.
- A file that's named as a copy from another edition of one of the concert's pieces is set aside,
  whoever put it there.
- If the record is lost, files that aren't needed are left alone and listed. The folders of stands that
  aren't in the concert are then no longer looked at, and bowings have to be taken again.

### A command that's disturbed or cut short
- A copy that was to be removed, but is set aside because someone is marking it, is reported.
- If a fill is cut short before it removes a clean copy, and a marked one with the same bytes was to move
  to that stand, both count as marked from then on.
- A copy that's marked between a fill that was cut short and the next one is taken to have begun as
  what that fill was to put there.
- A power cut during a fill can leave a second copy of a marked file, in `Set aside` or at another
  performance of its piece.
- If the leader's copy changes while it's being taken, the command stops with 3, and the old bowings stay.

### Bowings
- A player's section comes from their own line in the concert, and not from the file's name.
- A stand's readers of a file are those of every performance of its piece. So all of that stand's copies
  are due the bowings or none is, and bowings that are taken from it go to all of those readers' sections.
- The earliest marked copy is the one with the lowest number in front, wherever the piece is now.
- A stand where nobody is seated for any piece is one that the concert lacks. A stand that has no file
  in the chosen pieces has no table.
- A row says "taken" if any of its sections had other bowings or none, or if they were lost or damaged.
  It says "dropped" if any of them had bowings. "not marked" leaves earlier bowings as they are.
- Bowings were made on the library's file that the leader's copy goes back to, even through earlier
  bowings. If the record doesn't know it, it's the library's file as it is when they're taken.
- On a stand that holds a marked copy with the very bytes of the bowings, even in `Set aside`, a fresh
  copy of them counts as marked too, since the two can't be told apart. So does one that the leader gets
  on her own stand, for an encore or because she lost hers.
