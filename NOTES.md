# Notes

## Open questions
- **How is a marking recognized?** The spec doesn't say. A copy counts as marked if its bytes aren't
  those that were put on that stand. Markings that an app keeps in its own database can't be seen.
- **What is an uncovered part?** It could be a seated player's part that has no file, or a file's
  part that has no player. Both are reported, and only the first is a shortage.
- **Do markings belong to the stand or to the player?** They stay on the stand for as long as it needs
  that file, so two players who swap desks in a section don't swap copies.
- **What if the library's file is corrected after a copy was marked?** The marked copy stays on the
  stand, and the librarian is told. A fresh one isn't put beside it.

## Rules that must always hold
1. Every seated player gets each assigned part, or an explicit shortage notice.
2. Nobody is given another chair's music in place of their own.
3. All the parts for one piece come from the chosen edition.
4. A copy that a player has marked up is never overwritten or discarded, even if a fill is cut short.
5. After a seating change, only the copies that have to change are touched.
6. Previewing and planning change nothing, and nothing ever changes the library.
