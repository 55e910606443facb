// Works out what belongs in each stand's folder.
import ./assignment { AssignedPiece, Assignment }
import ./library { Edition }
import ./part { Part }

pub type Content = file(name: Text) | notice(missing: Part)

pub data Reader { player: Text, part: Part }

pub data LibraryFile { piece: Text, edition: Text, name: Text }

pub fn LibraryFile.label(self) -> Text { "{@piece} [{@edition}] {@name}" }

// One file that a stand needs. Players who share a stand and a file share the copy.
pub data Item {
  stand: Text,
  position: Text,  // The piece's place in the concert, as in "02".
  piece: Text,
  edition: Text,
  content: Content,
  readers: List<Reader>,
}

// Says what a copy is, whichever stand it's on and wherever its piece comes in the concert.
pub fn Item.label(self) -> Text {
  match @content {
    :file(name) => LibraryFile { piece: @piece, edition: @edition, name }.label()
    :notice(missing) => "{@piece} - MISSING {missing.title()}.txt"
  }
}

// This is none for a notice.
pub fn Item.file(self) -> LibraryFile? {
  :file(name) = @content else return none
  LibraryFile { piece: @piece, edition: @edition, name }
}

pub fn Item.file_name(self) -> Text { "{@position} {@label()}" }

// Whether this is the label of a file of the same piece, but not of the same edition.
pub fn Item.is_other_edition(self, label: Str) -> Bool {
  label.strip_prefix(@piece) is some(rest)
    and rest.starts_with(" [")
    and not rest.starts_with(" [{@edition}] ")
}

pub fn Item.players(self) -> List<Text> { Set.of(@readers.map(reader => reader.player)).keys() }

pub fn Item.notice_text(self, missing: Part) -> Text {
  "MISSING PART\n{@piece}: {missing.title()}, for {@players().join(", ")}.\n"
    + "The library has no file for this part in the {@edition} edition.\n"
}

// An assignment calls for each file that was chosen, or for a notice if there's none.
spec fn calls_for(given: Assignment, content: Content) -> Bool {
  match content {
    :file(name) => given.files.has(name)
    :notice(missing) => given.files.is_empty() and missing == given.part
  }
}

fn contents_for(given: Assignment) -> List<Content> {
  claim every content: Content { result.has(content) == calls_for(given, content) }

  if given.files.is_empty() { [:notice(given.part)] } else { given.files.map(name => :file(name)) }
}

fn reader_of(given: Assignment) -> Reader { Reader { player: given.player, part: given.part } }

// Somebody reads from it, and each of them was assigned it on this stand.
spec fn is_asked_for(
  stand: Text,
  content: Content,
  sharing: [Reader],
  assignments: [Assignment],
) -> Bool {
  sharing.size > 0 and every reader in sharing {
    any given in assignments {
      given.stand == stand and calls_for(given, content) and reader == reader_of(given)
    }
  }
}

// Who reads from each file on each stand.
type Readers = Map<(Text, Content), List<Reader>>

spec fn lists(readers: Readers, key: (Text, Content), reader: Reader) -> Bool {
  readers.get(key) is some(sharing) and sharing.has(reader)
}

fn add_reader(edit readers: Readers, given: Assignment) {
  claim every key: (Text, Content) {
    readers.has(key)
      == ((old readers).has(key) or (key.0 == given.stand and calls_for(given, key.1)))
  }

  claim every key: (Text, Content) {
    every reader: Reader {
      lists(readers, key, reader)
        == (lists(old readers, key, reader)
          or (key.0 == given.stand and calls_for(given, key.1) and reader == reader_of(given)))
    }
  }

  needed = contents_for(given)
  for at, content in needed {
    invariant every key: (Text, Content) {
      readers.has(key)
        == ((old readers).has(key) or (key.0 == given.stand and needed[..at].has(key.1)))
    }

    invariant every key: (Text, Content) {
      every reader: Reader {
        lists(readers, key, reader)
          == (lists(old readers, key, reader)
            or (key.0 == given.stand and needed[..at].has(key.1) and reader == reader_of(given)))
      }
    }

    readers.get_or_insert((given.stand, content), []).push_unique(reader_of(given))
  }
}

spec fn is_from(item: Item, piece: AssignedPiece, position: Str) -> Bool {
  item.piece == piece.edition.piece
    and item.edition == piece.edition.name
    and item.position == position
}

// The item is of the piece's edition, and is for players who are on its stand.
spec fn is_due(item: Item, piece: AssignedPiece, position: Str) -> Bool {
  is_from(item, piece, position)
    and is_asked_for(item.stand, item.content, item.readers, piece.assignments)
}

// Each player's stand gets all that their assignments call for.
spec fn is_delivered(items: [Item], piece: AssignedPiece, position: Str) -> Bool {
  every given in piece.assignments {
    every content: Content {
      if calls_for(given, content) {
        any item in items {
          is_from(item, piece, position)
            and item.stand == given.stand
            and item.content == content
            and item.readers.has(reader_of(given))
        }
      }
    }
  }
}

fn items_of_piece(piece: AssignedPiece, position: Str) -> List<Item> {
  claim is_delivered(result, piece, position)
  claim every item in result { is_due(item, piece, position) }

  // Players who share a stand and a file share one copy.
  claim result.all_distinct(item => (item.stand, item.content))

  var readers: Readers = Map()
  for at, given in piece.assignments {
    invariant every done in piece.assignments[..at] {
      every content: Content {
        if calls_for(done, content) { lists(readers, (done.stand, content), reader_of(done)) }
      }
    }

    invariant every key, sharing in readers {
      is_asked_for(key.0, key.1, sharing, piece.assignments)
    }

    add_reader(edit readers, given)
  }

  readers.map(((stand, content), sharing) => Item {
    stand,
    position,
    piece: piece.edition.piece,
    edition: piece.edition.name,
    content,
    readers: sharing,
  })
}

// Positions are padded so that names sort in concert order.
fn position_of(index: Size, count: Size) -> Text { (index + 1).zero_pad(max(2, "{count}".size)) }

// Each stand has all that its players were assigned, under each piece's position, and nothing else.
pub spec fn follows_program(items: [Item], program: [AssignedPiece]) -> Bool {
  (every index, piece in program { is_delivered(items, piece, position_of(index, program.size)) })
    and every item in items {
      any index, piece in program { is_due(item, piece, position_of(index, program.size)) }
    }
}

// Everything that the stands need, in concert order.
pub fn items_of(program: [AssignedPiece]) -> List<Item> {
  claim follows_program(result, program)

  var items = List<Item>()
  for index, piece in program {
    invariant every done in 0..index {
      is_delivered(items, program[done], position_of(done, program.size))
    }

    items.append(items_of_piece(piece, position_of(index, program.size)))
  }

  items
}
