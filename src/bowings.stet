// Says whose a leader's bowings are, and which stands are due them.
import ./contents { Item, LibraryFile, Reader }
import ./part { Section }
import ./plan { Bowed, Fingerprint, Wanted }

// Bowings belong to one file of one edition, for one section.
pub data Owner { file: LibraryFile, section: Section }

// `made_on` is the fingerprint of the library's file that the leader's copy went back to, and
// `leaders` are the players who read from that copy.
pub data Bowings { fingerprint: Fingerprint, made_on: Fingerprint, leaders: List<Text> }

// The bowings that were last taken, and haven't been dropped.
pub type Taken = Map<Owner, Bowings>

pub fn owner(file: LibraryFile, reader: Reader) -> Owner {
  Owner { file, section: reader.part.section() }
}

spec fn reads(items: [Item], stand: Text, file: LibraryFile, reader: Reader) -> Bool {
  any item in items {
    item.stand == stand and is_copy_of(item, file) and item.readers.has(reader)
  }
}

spec fn is_copy_of(item: Item, file: LibraryFile) -> Bool {
  item.piece == file.piece and item.edition == file.edition and item.content == :file(file.name)
}

spec fn lists_readers(readers: Map<(Text, LibraryFile), List<Reader>>, items: [Item]) -> Bool {
  every stand: Text, file: LibraryFile, reader: Reader {
    (readers.get((stand, file)) is some(sharing) and sharing.has(reader))
      == reads(items, stand, file, reader)
  }
}

// Who reads each file on each stand, in any performance of its piece. It's in the items' order.
pub fn readers_of(items: [Item]) -> Map<(Text, LibraryFile), List<Reader>> {
  claim lists_readers(result, items)

  var readers = Map<(Text, LibraryFile), List<Reader>>()
  for at, item in items {
    invariant lists_readers(readers, items[..at])

    file = item.file() else continue
    readers.get_or_insert((item.stand, file), []).extend(item.readers)
  }

  readers
}

// These are the bowings for the item's file and edition, and the reader's instrument and chair.
pub spec fn are_own(contents: Fingerprint, item: Item, reader: Reader, taken: Taken) -> Bool {
  section = Section { instrument: reader.part.instrument, chair: reader.part.number else 1 }
  item.content is :file(name)
    and taken.get(Owner {
      file: LibraryFile { piece: item.piece, edition: item.edition, name },
      section,
    }) is some(own)
    and own.fingerprint == contents
}

spec fn is_same_file_on_stand(a: Item, b: Item) -> Bool {
  a.stand == b.stand and a.piece == b.piece and a.edition == b.edition and a.content == b.content
}

// Everyone who reads the item's file on its stand has these bowings.
spec fn are_due(contents: Fingerprint, item: Item, needs: [Wanted], taken: Taken) -> Bool {
  every other in needs {
    if is_same_file_on_stand(other.item, item) {
      every reader in other.item.readers { are_own(contents, item, reader, taken) }
    }
  }
}

spec fn are_its_readers(readers: [Reader], item: Item, needs: [Wanted]) -> Bool {
  every reader: Reader {
    readers.has(reader) == any other in needs {
      is_same_file_on_stand(other.item, item) and other.item.readers.has(reader)
    }
  }
}

// The bowings that all of these readers' sections have for the file, if they have the same ones.
fn common_to(readers: [Reader], file: LibraryFile, taken: Taken) -> Bowings? {
  first = try taken.get(owner(file, try readers.first()))
  is_common =
    readers.all(reader => taken.get(owner(file, reader))?.fingerprint == first.fingerprint)
  if is_common { first } else { none }
}

// A copy has bowings exactly when they're due, and is otherwise as it was.
spec fn is_applied(wanted: Wanted, plain: Wanted, needs: [Wanted], taken: Taken) -> Bool {
  if wanted.bowed is some(bowed) {
    wanted.item == plain.item
      and are_due(wanted.fingerprint, plain.item, needs, taken)
      and bowed.is_outdated == (bowed.made_on != plain.fingerprint)
  } else {
    wanted == plain
      and (plain.item.readers.is_empty()
        or every contents: Fingerprint { not are_due(contents, plain.item, needs, taken) })
  }
}

fn with_bowings(plain: Wanted, file: LibraryFile, readers: [Reader], taken: Taken) -> Wanted {
  proved require is_copy_of(plain.item, file) and plain.bowed is none
  claim if result.bowed is some(bowed) {
    result.item == plain.item
      and (every reader in readers { are_own(result.fingerprint, plain.item, reader, taken) })
      and bowed.is_outdated == (bowed.made_on != plain.fingerprint)
  } else {
    result == plain
      and (readers.is_empty() or every contents: Fingerprint {
        any reader in readers { not are_own(contents, plain.item, reader, taken) }
      })
  }

  due = common_to(readers, file, taken) else return plain
  bowed = Bowed {
    made_on: due.made_on,
    is_outdated: due.made_on != plain.fingerprint,
    is_for_leader: plain.is_read_by(due.leaders),
  }

  Wanted { item: plain.item, fingerprint: due.fingerprint, bowed }
}

// Puts bowings in the place of the library's file wherever they're due.
pub fn apply(needs: [Wanted], taken: Taken) -> List<Wanted> {
  proved require every plain in needs { plain.bowed is none }
  claim result.size == needs.size
  claim every at in 0..needs.size { is_applied(result[at], needs[at], needs, taken) }

  readers = readers_of(needs.map(plain => plain.item))
  var applied = List<Wanted>()
  for at, plain in needs {
    invariant applied.size == at

    // The prover can find this by itself, but it's what the loop is for.
    invariant every done in 0..at { is_applied(applied[done], needs[done], needs, taken) }

    file = plain.item.file() else {
      applied.push(plain)
      continue
    }

    sharing = readers[(plain.item.stand, file)]
    prove are_its_readers(sharing, plain.item, needs)
    applied.push(with_bowings(plain, file, sharing, taken))
    prove is_applied(applied[at], plain, needs, taken)
  }

  applied
}
