# Reviews
Bugs 1, 2, 4 and 7 have since been fixed. Bugs 3, 5, 6, 8, 9 and 10 are open.

## 2027-01-07, at ff701b3
Tried on the built program: about 100 file names, 14 `prefer` lines, `prefer` on filled and bowed
folders, encores, corrections, a lost or cut record, links, names that aren't UTF-8, and six fills at
once. 1,000 random changes of concert, with 257 fills killed, lost no marking and always ended up to date.
14,400 copies from 200 movements fill in 7 s, and the 30th concert in one set of folders in 1 s.

### Bugs, worst first
The files are in `library/Egmont/H/`, and each player has a stand. In 1 to 3, the command says
"No shortages." and exits with 0.

1. **An abbreviated instrument goes to the wrong player, or a doubling vanishes.**
   - The edition has `B. Clarinet.pdf` and `E. Horn.pdf`, and no file for Clarinet 1 or Horn 1. Both
     players should get a shortage notice (rules 1 and 2). Clarinet 1 got the bass clarinet's part, and
     Horn 1 the English horn's. `B. Tbn.pdf` and `C. Bsn.pdf` went to Trombone 1 and Bassoon 1 likewise.
   - The edition has `Oboe 2.pdf` and `English Horn.pdf`, and the line is `Oli: Oboe 2 and E.H.` He should
     get both files, or a notice, or the line should be refused (rule 1). He got only `Oboe 2.pdf`.
2. **A page number or a date is taken for more chairs.**
   - The edition has the scans `Flute 1_0001.tif` and `Flute 1_0002.tif`, and Flute 1 and 2 are seated.
     Flute 2 should get a notice, and Flute 1 both pages or a notice: NOTES.md says that a name which
     could mean several things is skipped. Flute 1 got page 1, and Flute 2 got Flute 1's page 2, with no
     warning at all. With `Flute 2_0001.tif` and `Flute 2_0002.tif` too, each got one of their two pages.
   - `Violin 1 - 12.03.26.pdf` went to Violin 2, who had no file and should get a notice.
3. **One more section in a name hides "offstage", a size or a chair.** With no other file for them,
   Trumpet 1 got `Offstage Brass - Egmont - Trumpet 1.pdf` or `Offstage Brass - 01 - Trumpet 1.pdf`,
   Flute 1 got `Alto - Egmont - Flute.pdf`, and Violin 1 got `II - Egmont - Violin.pdf`. Each should be
   skipped, with a notice, as NOTES.md says of the same names without the middle section (rule 2). By
   README.md, digits and the piece's own title don't count as a title. `parts` also reads
   `Offstage Brass - Act 2 - Trumpet 1.pdf` as Trumpet 1.
4. **A player is handed markings that she gave up, and her current ones are set aside.** The edition has
   `Cello.pdf`. Fill with Ann at D1 and Bob at D2, and mark D1's copy "old". Fill with only Ann, at D2,
   and mark D2's copy "new". Then do either of these:
   - Fill with Ann at D3. "new" should follow her, as README.md says. It was set aside, and "old" came
     out of `D1/Set aside`.
   - Fill for another piece, and then for Egmont again, with Ann still at D2. "new" should come back to
     its stand, as README.md says. It stayed in `D2/Set aside`, and D2 got "old".

   Nothing is deleted, and the report says where the copy came from, but not that she has a later one.
5. **A type that begins with a digit can't be used.** The edition has `Flute 1.4sc`, `Flute 1.pdf` and
   `Tuba.4sc` (forScore's type), and the concert has `prefer 4sc`. Both players should get the `.4sc`
   file, since files "can be of any type" and a type may have digits. `Flute 1.4sc` was skipped and the PDF
   given. `Tuba.4sc` was read as "Tuba Sc 4", and the tuba got a shortage. `Flute 1.7z` is skipped too.

### For the owner to decide
README.md or NOTES.md allows each of these. Each was tried, and could hurt a player.
- **A movement goes missing, with "No shortages."** The file is only listed under "Uncovered in the
  library". Should these be shortages?
  - `prefer pdf` drops `2 - Horn 1.tif` beside `1 - Horn 1.pdf`, and `V - Flute 1.tif` beside
    `I - Flute 1.pdf`. It also drops `Clarinet 1 in Bb.tif` beside `Clarinet 1 in A.pdf`.
  - With no such line, Oboe 1 gets `2 - Oboe 1.pdf` and not `1 - Oboes 1-2.pdf`.
  - A player gets Act 1 alone if `Act 2 - Tuba.pdf` is empty, or if Act 2 has only Violin 1a and 1b and her
    line says Violin 1. The tuba doesn't get `Tuba - Adagio.pdf` beside `Tuba.pdf`.
- **A doubtful name hides a shortage.** `02 Violin.pdf` and `Violin and Viola 2.pdf` go to Violin 1, and
  `Chorus - Bass.pdf` to the double basses.
- **`prefer pdf` leaves `Bizet - Oboe 1.sib` beside `Oboe 1.pdf`**, which the owner has since accepted. If the
  piece is called `Beethoven - Egmont`, its own title in front of a name has the same effect.
- **A leader who bows the encore's copy can only pass it on once.** After `bowings` and `fill`, she marks
  it further. `bowings` then says "unchanged", and the section keeps the old bowings.
- **Bowings stop without a word when their file does.** If she bowed `Cello.tif` and `prefer pdf` is added,
  or the library's file is renamed, the desks are left with unbowed copies. No row mentions bowings.
- **After a lost record, corrections and bowings stop reaching untouched copies.** When the library's file
  is then corrected, fill says "keep (marked)" and "up to date", and not that the file has changed.
- **Dropping an encore can remove a corrected copy**, for a marked one of the old file. That is reported.
- **A copy that's changed in `Set aside` can follow someone else**: Ann's markings went to Cy's new stand.
- **Markings that are kept outside the copy don't protect it.** A copy was removed as clean, and its
  `Cello.pdf.xopp` was left behind.
- **A copy that's cut short counts as marked.** One of 3 bytes was kept, with "No shortages."

## 2027-01-07, a second look, at 20026ec
The code is the same, so the five bugs above are still open. Tried on the built program: about 130 more
names by hand, 5,695 lists of parts that were built from a known answer, odd paths, options and stand
names, things in the way of a folder, concert files in other encodings, a copy that's held open through
two fills, and folders that three earlier versions had filled. None of it lost a marking. Nothing was
slow: 1 GB of copies, 14,400 players' own files and a record of 83 MB each took under 5 s.

### Bugs, worst first
The files are in `library/Egmont/H/` unless another piece is named, and each player has a stand. In each
case the command says "No shortages." and exits with 0, unless a notice is mentioned.

6. **An instrument in a work's title is read as a part.** Each of these players has no file, and should
   get a notice (rules 1 and 2). NOTES.md says that such a name is "listed as one that nobody plays".
   - The piece is `K299`, with `Oboe 1 - Concerto for Flute and Harp.pdf` and
     `Viola - Concerto for Flute and Harp.pdf`. The harp got both.
   - The piece is `BWV 1060`, with `Violin and Oboe Concerto - Harpsichord.pdf`. Violin 1 got it. She also
     got it beside her own `Concerto for Violin and Oboe - Violin 1.pdf`.
   - The piece is `Serenade`, with `Serenade for Tenor, Horn and Strings - Full Score.pdf`. The horn got it.
7. **A doubling is lost or changed when two instruments share a word.** The player should get both parts,
   or the line should be refused, as NOTES.md says of `Clarinet 2 and E-flat` (rules 1 and 2).
   - The edition has `E-flat Clarinet.pdf` and `Bass Clarinet.pdf`, and the line is
     `Eve: E-flat and Bass Clarinet`. She got only the bass clarinet's. `Eb and Bass Clarinet` is the same.
   - It has `Bass Clarinet.pdf`, `Contrabass Clarinet.pdf` and `Double Bass.pdf`, and the line is
     `Cal: Bass Clarinet and Contrabass`. He got `Double Bass.pdf` in place of the contrabass clarinet's.
   - It has only `Clarinet, contrabass.pdf`, which should be skipped as `Flute, Alto` is. Clarinet 1 and the
     double basses both got it. `Oboe, d'amore.pdf` went to Oboe 1 likewise.
8. **"Offstage", "solo" or a division reaches only one part of a list.** These words could belong to their
   neighbor too. So by NOTES.md the file should be skipped, or the line refused, unless they apply to both.
   - `Offstage Trumpets 1-2 and Trombones 1-2.pdf` went to the orchestra's Trombone 1, who had no file and
     should get a notice (rule 2). Offstage Trombone 1 got a notice, though it's there.
   - `Solo Violin and Viola.pdf` went to the section's violas, and `Violins 1 and 2 upper.pdf` to Violin 1b.
   - The line `Tom: Offstage Trumpet 1 and Horn 1` got `Horn 1.pdf`, and not `Offstage Horn 1.pdf`.
9. **A range of divisions that begins at e loses its start.** NOTES.md allows a to h, and `1c-d` works.
   - The edition has `Violin 1.pdf`, `Violin 1c-d.pdf` and `Violin 1e-f.pdf`. Violin 1e should get the last,
     and got `Violin 1.pdf`. Without that file she got a notice. `parts` reads `Violin 1 e-h` as 1h alone.
   - It has `Violin 1e.pdf` and `Violin 1f.pdf`, and the line is `Eve: Violin 1e-f`. She got only 1f (rule 1).
10. **A sorting number in two pieces is read as a chair.** This is like bug 2, but before the part.
    `01-02 Oboe.pdf` could be the second file or Oboes 1-2, so it should be skipped, as `1-2 Horns.pdf` is.
    It went to Oboe 2 alone, and Oboe 1 got a notice. `01-03 Flute.pdf` went to Flute 3, and
    `2026-02 Oboe.pdf` to Oboe 2. `parts` reads `03 & 04 Horns.pdf` as Horn 4 alone.

### For the owner to decide
README.md or NOTES.md allows each of these, or doesn't rule it out. Each was tried.
- **A new concert order can take a section back to older bowings.** Egmont is played twice. The leader
  bows copy 01, and `bowings` and `fill` are run. She bows it further, and they're run again. Then a piece
  is put in front. `bowings` now says "taken" for the encore's copy, which she never touched, and `fill`
  replaces the section's latest bowings with her first ones.
- **A new concert order can give one player's markings to another.** Ann plays Egmont at D1, and Bob the
  encore, and he marks his copy. A piece is put in front, and later each gets a new stand. His markings
  followed Ann, and he got a clean copy.
- **A fresh copy can count as marked from the start, so corrections don't replace it.** Lose the record
  and fill. Move the copy out to get a fresh one, as README.md says, and fill. When the library's file is
  corrected, the untouched copy is kept as "marked; the library's file has changed since". `bowings` takes
  such a copy too. The same happens to a stand that was given a corrected file by hand.
- **Renaming a stand's folder along with its line stops corrections.** Its untouched copies all count as
  marked. After a correction, fill says "keep (marked)", and not that the file has changed.
- **Changing only the case of an edition's folder** sets its marked copies aside, and the desks lose their
  bowings, though the concert file still matches it.
- **More names hide a shortage.** With no other file, Flute 1 gets `Flute in G.pdf`, which is the alto
  flute's. Trumpet 1 gets `Backstage - Trumpet 1.pdf`, and Violin 1 `Solo Parts - Violin.pdf`.
- **A movement's number after the part is a chair.** `Horn 1 - 3.pdf` goes to Horn 2, and `Cello - II.pdf`
  to Cello 2.
- **A key can attach to the wrong instrument.** The line `Clarinet 2 (Bb Bass Clarinet)` gets
  `Clarinet 2 in Bb.pdf`, and not `Clarinet 2 in A.pdf` as well.
- **A player's line that begins with `#` is a comment**, even when indented. `#1: Cello` seats nobody.
- **Movements are in the order of their names**, so `No. 10 - Tuba.pdf` is listed before `No. 2 - Tuba.pdf`.
