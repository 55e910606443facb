// Says whose a leader's bowings are.
import ./contents { Item, LibraryFile, Reader }
import ./part { Section }
import ./plan { Fingerprint }

// Bowings belong to one file of one edition, for one section.
pub data Owner { file: LibraryFile, section: Section }

pub data Bowings { fingerprint: Fingerprint }

// The bowings that were last taken, and haven't been dropped.
pub type Taken = Map<Owner, Bowings>

pub fn owner(file: LibraryFile, reader: Reader) -> Owner {
  Owner { file, section: reader.part.section() }
}

// Who reads each file on each stand, in any performance of its piece. It's in the items' order.
pub fn readers_of(items: [Item]) -> Map<(Text, LibraryFile), List<Reader>> {
  var readers = Map<(Text, LibraryFile), List<Reader>>()
  for item in items {
    file = item.file() else continue
    readers.get_or_insert((item.stand, file), []).extend(item.readers)
  }

  readers
}
