# Notes

## Rules that must always hold
1. Every seated player gets each assigned part, under every title that has it, or an explicit shortage
   notice.
2. Nobody is given another chair's music in place of their own.
3. All the parts for one piece come from the chosen edition.
4. A copy that a player has marked up is never overwritten or discarded, even if a fill is cut short.
5. After a seating change, only the copies that have to change are touched. A clean copy that gives way
   to a marked one counts as having to.
6. Previewing and planning change nothing, and nothing ever changes the library.
7. A fresh copy is exactly the bowings last taken for its own section, file and edition, or else the
   library's file.
8. A command that's cut short leaves each file's old or new bowings whole.
9. A `prefer` line never gives a player a file that they wouldn't get without it.
10. A concert with no `prefer` line gets all the files that fit best, whatever their types.
11. If nobody touches a file meanwhile, a fill does just what its plan said.

## Other rules
Names:
- `Horns 1-3` is a range, and `Horns 1, 3` a list. A chair's number is from 1 to 99.
- A letter from a to h after the instrument is a division, so a key needs "in", as in `Clarinet 1 in A`.
  Upper and outside mean a, and lower and inside mean b.
- "Div" and "divisi" count as "div.", so `Viola divisi b.` is read in spite of its dot.
- A clarinet in E-flat or D is the E-flat Clarinet. Solo, offstage, banda and any unknown word make a
  different instrument.
- In a file's name, titles before " - " and the piece's own title aren't read as the part, and nor is a
  single letter there. If the last title could belong to the part, as in `Alto - Flute` or
  `Offstage Brass - Trumpet 1`, the file is skipped.
- `Wagner - Tuba` could be the Wagner tuba's, and is skipped. `Wagner - 07 Tuba` and `Wagner - Flute 1`
  are read.
- The number in `II - Violin` or `3 - Tuba` could be a chair, a movement or just for sorting, so the
  file is skipped. `03 - Tuba` and `3 - Tuba 1` are read.
- Words after the part, as in `Horn 1 - Adagio`, or before an instrument that isn't known, as in
  `Adagio - Harmonium`, aren't a title. They make another instrument, and the file is listed as one
  that nobody plays.
- A name that could mean several things, such as `2 Violin`, `II - Violin`, `Harp (2)` or
  `Trombones 1-2 and Bass`, is skipped and reported. So is an empty file. Hidden files are ignored.
- A name is also skipped if its words could be a part of their own or belong to their neighbor, as in
  `Flute, Alto`, `Trumpets 1, 2 (offstage)`, `Trumpet 1 and Piccolo` or `Clarinet 2 and E-flat`, if a
  number could be either instrument's, as in `Flutes 1 (Piccolo) and 2`, or if its numerals aren't
  alike, as in `Violin I-2`. A player's line like that is refused.
- A key that's an item of a list only follows "in" if its own instrument has an "in" before it. So
  `Horn in F, Bass Clarinet and Eb` can't be read.
- Beside a clarinet other than the plain one, an item that's one letter counts as a key, unless it goes on
  from a division, as in `Bass Clarinet 1a and b`. A solo or offstage clarinet isn't the plain one.
- Any size counts as a clarinet, a trombone or a tuba, even in one word, as in `Bassposaune`.
- `Flauto/Flute 2` and `Horn in F and Horn 2` can't be read: the second name counts as another instrument.
- A wind instrument is still plain if it has a key, unless that makes it the E-flat Clarinet. Other
  instruments never share a later number, so `Violin and Viola 2` serves Violin 1.
- `Violin, II` is Violin 2, `Violin 1, div. b` is Violin 1b, and `Violin I div. 1 and 2` is Violin 1a
  and 1b. An ordinal goes with the instrument after it, as in `Piccolo, 1st and 2nd Flutes`.
- Numerals such as `Ⅱ` and `２` are read as II and 2. A name with another script's digits is skipped.

Choosing files:
- A file with no number serves chair 1. A seat with no number or division isn't given a numbered or
  divided file: it's a shortage, which lists what the edition has.
- Under each title, the best file spells out the part exactly, then has most of that player's other
  parts, and then fewest of anyone else's. A neighbor's parts play no role.
- `prefer` only chooses among the best files under one title. Any tie counts, so `Clarinet 1 in A.pdf`
  keeps `Clarinet 1 in Bb.tif` from a player whose line has no key. A name with no dot has no type.
- `Bizet - Horn 1.sib` stays beside `Horn 1.pdf` under `prefer pdf`, since their titles differ.
- A file that nobody gets because of `prefer` is listed as not needed, even if it also has a part that
  nobody plays. That part is then only reported for the other files that have it.
- A part that's given several files, by a tie or by its titles, is listed under "Several files fit".
- Two kinds of uncovered part are reported: a seated player's that has no file, and a file's that has
  no player. Only the first is a shortage.
- A link that leaves the library, or loops, is refused by name, and stops the command even if that file
  isn't needed.
- A piece or an edition that the library lacks is refused. An empty edition gives shortages.
- Pieces, editions, stands and players are matched whatever their case.

Folders:
- One set of folders holds one concert. Filling it with another removes the clean copies of the last.
- A new concert order renames copies. A piece that's played twice has two. They aren't tied to their
  performances: one that's at a place where the piece is still played stays there, so if both
  performances move up one, the two copies can change over.
- A marked copy displaces a clean one even if that's newer, or was another player's. One that's empty,
  already in `Set aside` or on another stand displaces nothing.
- A copy counts as marked if its bytes aren't those that were put on that stand. Markings that an app
  keeps in its own database can't be seen.
- Markings stay on a stand for as long as it needs that file, so two players who swap desks in a
  section don't swap copies.
- A copy in `Set aside` follows the players who last had it. One that's changed while it's there is
  taken for those who last had that file on its stand, and may follow them.
- Copies that are in folders now tie as the most recent, and so do those that one fill set aside. If none
  is the stand's own, the one on the stand that was first filled wins. Stands choose in concert order.
- A copy that's changed in `Set aside` is no more recent for that. One that's put or renamed there by hand
  counts as leaving when that stand last had the file. Markings that follow nobody come back in the order
  of their names.
- If the library's file is corrected after a copy was marked, the marked copy stays on the stand, and
  the librarian is told, unless bowings are due there. A fresh one isn't put beside it.
- A clean copy is replaced when what's due changes, whether that's the library's file or bowings. One
  that was deleted is put back. One that has become empty is set aside, in case it's still being saved,
  and a fresh one is added.
- If the record is lost, every copy counts as marked, and files that aren't needed are left alone and
  listed. The folders of stands that aren't in the concert are then no longer looked at, and bowings
  have to be taken again.
- A file that's named as a copy from another edition of one of the concert's pieces is set aside,
  whoever put it there.
- A copy that has changed since the plan, or is being written to, as it's about to be removed is set aside,
  and reported.
- If a fill is cut short before it removes a clean copy, and a marked one with the same bytes was to move
  to that stand, both count as marked from then on.
- A power cut during a fill can leave a second copy of a marked file, in `Set aside` or at another
  performance of its piece.
- Links inside the folders aren't followed. The folders and the library can't contain each other.

Bowings:
- If the leader's copy changes while it's being taken, the command stops with 3, and the old bowings stay.
- A player's section comes from their own line in the concert, and not from the file's name.
- A stand's readers of a file are those of every performance of its piece. So all of that stand's copies
  are due the bowings or none is, and bowings that are taken from it go to all of those readers' sections.
- The earliest marked copy is the one with the lowest number in front, wherever the piece is now.
- A stand where nobody is seated for any piece is one that the concert lacks. A stand that has no file
  in the chosen pieces has no table.
- A row says "taken" if any of its sections had other bowings or none, or if they were lost or damaged.
  It says "dropped" if any of them had bowings. "not marked" leaves earlier bowings as they are.
- Bowings were made on the library's file that the leader's copy goes back to, even through earlier
  bowings. If the record doesn't know it, it's the library's file as it is when they're taken.
- On a stand that holds a marked copy with the very bytes of the bowings, even in `Set aside`, a fresh
  copy of them counts as marked too, since the two can't be told apart. So does one that the leader gets
  on her own stand, for an encore or because she lost hers. If that copy is her earliest, it's the one
  that later bowings are taken from.
- A copy that's marked between a fill that was cut short and the next one is taken to have begun as
  what that fill was to put there.
