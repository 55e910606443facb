// Says whose a leader's bowings are, and which stands are due them.
import ./contents { Item, LibraryFile, Reader }
import ./part { Section }
import ./plan { Bowed, Fingerprint, Wanted }

// Bowings belong to one file of one edition, for one section.
pub data Owner { file: LibraryFile, section: Section }

// `made_on` is the fingerprint of the library's file that the leader's copy went back to, and
// `leaders` are the players who read from that copy.
pub data Bowings { fingerprint: Fingerprint, made_on: Fingerprint, leaders: List<Text> }

// The bowings that were last taken, and haven't been dropped.
pub type Taken = Map<Owner, Bowings>

pub fn owner(file: LibraryFile, reader: Reader) -> Owner {
  Owner { file, section: reader.part.section() }
}

// Who reads each file on each stand, in any performance of its piece. It's in the items' order.
pub fn readers_of(items: [Item]) -> Map<(Text, LibraryFile), List<Reader>> {
  var readers = Map<(Text, LibraryFile), List<Reader>>()
  for item in items {
    file = item.file() else continue
    readers.get_or_insert((item.stand, file), []).extend(item.readers)
  }

  readers
}

// The bowings that all of these readers' sections have for the file, if they have the same ones.
fn common_to(readers: [Reader], file: LibraryFile, taken: Taken) -> Bowings? {
  first = try taken.get(owner(file, try readers.first()))
  is_common =
    readers.all(reader => taken.get(owner(file, reader))?.fingerprint == first.fingerprint)
  if is_common { first } else { none }
}

// Puts bowings in the place of the library's file wherever they're due.
pub fn apply(needs: [Wanted], taken: Taken) -> List<Wanted> {
  readers = readers_of(needs.map(plain => plain.item))
  needs.map(plain => {
    file = plain.item.file() else return plain
    due = common_to(readers[(plain.item.stand, file)], file, taken) else return plain
    bowed = Bowed {
      made_on: due.made_on,
      is_outdated: due.made_on != plain.fingerprint,
      is_for_leader: plain.is_read_by(due.leaders),
    }

    Wanted { item: plain.item, fingerprint: due.fingerprint, bowed }
  })
}
