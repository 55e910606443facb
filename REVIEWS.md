# Reviews

## 2027-01-07, at ff701b3
Tried on the built program: about 100 file names, 14 `prefer` lines, `prefer` on filled and bowed
folders, encores, corrections, a lost or cut record, links, names that aren't UTF-8, and six fills at
once. 1,000 random changes of concert, with 257 fills killed, lost no marking and always ended up to date.
14,400 copies from 200 movements fill in 7 s, and the 30th concert in one set of folders in 1 s.

### Bugs, worst first
The files are in `library/Egmont/H/`, and each player has a stand. In 1 to 3, the command says
"No shortages." and exits with 0.

1. **An abbreviated instrument goes to the wrong player, or a doubling vanishes.**
   - The edition has `B. Clarinet.pdf` and `E. Horn.pdf`, and no file for Clarinet 1 or Horn 1. Both
     players should get a shortage notice (rules 1 and 2). Clarinet 1 got the bass clarinet's part, and
     Horn 1 the English horn's. `B. Tbn.pdf` and `C. Bsn.pdf` went to Trombone 1 and Bassoon 1 likewise.
   - The edition has `Oboe 2.pdf` and `English Horn.pdf`, and the line is `Oli: Oboe 2 and E.H.` He should
     get both files, or a notice, or the line should be refused (rule 1). He got only `Oboe 2.pdf`.
2. **A page number or a date is taken for more chairs.**
   - The edition has the scans `Flute 1_0001.tif` and `Flute 1_0002.tif`, and Flute 1 and 2 are seated.
     Flute 2 should get a notice, and Flute 1 both pages or a notice: NOTES.md says that a name which
     could mean several things is skipped. Flute 1 got page 1, and Flute 2 got Flute 1's page 2, with no
     warning at all. With `Flute 2_0001.tif` and `Flute 2_0002.tif` too, each got one of their two pages.
   - `Violin 1 - 12.03.26.pdf` went to Violin 2, who had no file and should get a notice.
3. **One more section in a name hides "offstage", a size or a chair.** With no other file for them,
   Trumpet 1 got `Offstage Brass - Egmont - Trumpet 1.pdf` or `Offstage Brass - 01 - Trumpet 1.pdf`,
   Flute 1 got `Alto - Egmont - Flute.pdf`, and Violin 1 got `II - Egmont - Violin.pdf`. Each should be
   skipped, with a notice, as NOTES.md says of the same names without the middle section (rule 2). By
   README.md, digits and the piece's own title don't count as a title. `parts` also reads
   `Offstage Brass - Act 2 - Trumpet 1.pdf` as Trumpet 1.
4. **A player is handed markings that she gave up, and her current ones are set aside.** The edition has
   `Cello.pdf`. Fill with Ann at D1 and Bob at D2, and mark D1's copy "old". Fill with only Ann, at D2,
   and mark D2's copy "new". Then do either of these:
   - Fill with Ann at D3. "new" should follow her, as README.md says. It was set aside, and "old" came
     out of `D1/Set aside`.
   - Fill for another piece, and then for Egmont again, with Ann still at D2. "new" should come back to
     its stand, as README.md says. It stayed in `D2/Set aside`, and D2 got "old".

   Nothing is deleted, and the report says where the copy came from, but not that she has a later one.
5. **A type that begins with a digit can't be used.** The edition has `Flute 1.4sc`, `Flute 1.pdf` and
   `Tuba.4sc` (forScore's type), and the concert has `prefer 4sc`. Both players should get the `.4sc`
   file, since files "can be of any type" and a type may have digits. `Flute 1.4sc` was skipped and the PDF
   given. `Tuba.4sc` was read as "Tuba Sc 4", and the tuba got a shortage. `Flute 1.7z` is skipped too.

### For the owner to decide
README.md or NOTES.md allows each of these. Each was tried, and could hurt a player.
- **A movement goes missing, with "No shortages."** The file is only listed under "Uncovered in the
  library". Should these be shortages?
  - `prefer pdf` drops `2 - Horn 1.tif` beside `1 - Horn 1.pdf`, and `V - Flute 1.tif` beside
    `I - Flute 1.pdf`. It also drops `Clarinet 1 in Bb.tif` beside `Clarinet 1 in A.pdf`.
  - With no such line, Oboe 1 gets `2 - Oboe 1.pdf` and not `1 - Oboes 1-2.pdf`.
  - A player gets Act 1 alone if `Act 2 - Tuba.pdf` is empty, or if Act 2 has only Violin 1a and 1b and her
    line says Violin 1. The tuba doesn't get `Tuba - Adagio.pdf` beside `Tuba.pdf`.
- **A doubtful name hides a shortage.** `02 Violin.pdf` and `Violin and Viola 2.pdf` go to Violin 1, and
  `Chorus - Bass.pdf` to the double basses.
- **`prefer pdf` leaves `Bizet - Oboe 1.sib` beside `Oboe 1.pdf`**, which is NOTES.md's open question. If the
  piece is called `Beethoven - Egmont`, its own title in front of a name has the same effect.
- **A leader who bows the encore's copy can only pass it on once.** After `bowings` and `fill`, she marks
  it further. `bowings` then says "unchanged", and the section keeps the old bowings.
- **Bowings stop without a word when their file does.** If she bowed `Cello.tif` and `prefer pdf` is added,
  or the library's file is renamed, the desks are left with unbowed copies. No row mentions bowings.
- **After a lost record, corrections and bowings stop reaching untouched copies.** When the library's file
  is then corrected, fill says "keep (marked)" and "up to date", and not that the file has changed.
- **Dropping an encore can remove a corrected copy**, for a marked one of the old file. That is reported.
- **A copy that's changed in `Set aside` can follow someone else**: Ann's markings went to Cy's new stand.
- **Markings that are kept outside the copy don't protect it.** A copy was removed as clean, and its
  `Cello.pdf.xopp` was left behind.
- **A copy that's cut short counts as marked.** One of 3 bytes was kept, with "No shortages."
