// Works out what belongs in each stand's folder.
import ./assignment { AssignedPiece, Assignment }
import ./library { Edition }
import ./part { Part }

pub type Content = file(name: Text) | notice(missing: Part)

pub data Reader { player: Text, part: Part }

// One file that a stand needs. Players who share a stand and a file share the copy.
pub data Item {
  stand: Text,
  position: Text,  // The piece's place in the concert, as in "02".
  piece: Text,
  edition: Text,
  content: Content,
  readers: List<Reader>,
}

// Says what a copy is, whichever stand it's on and wherever its piece comes in the concert.
pub fn Item.label(self) -> Text {
  match @content {
    :file(name) => "{@piece} [{@edition}] {name}"
    :notice(missing) => "{@piece} - MISSING {missing.title()}.txt"
  }
}

pub fn Item.file_name(self) -> Text { "{@position} {@label()}" }

pub fn Item.players(self) -> List<Text> { Set.of(@readers.map(reader => reader.player)).keys() }

pub fn Item.notice_text(self, missing: Part) -> Text {
  "MISSING PART\n{@piece}: {missing.title()}, for {@players().join(", ")}.\n"
    + "The library has no file for this part in the {@edition} edition.\n"
}

spec fn is_on_stand(items: [Item], edition: Edition, stand: Text, content: Content) -> Bool {
  any item in items {
    is_from(item, edition) and item.stand == stand and item.content == content
  }
}

spec fn is_from(item: Item, edition: Edition) -> Bool {
  item.piece == edition.piece and item.edition == edition.name
}

// The player's stand gets each file that was chosen, or a notice if there's none.
spec fn is_delivered(items: [Item], edition: Edition, given: Assignment) -> Bool {
  if given.files.is_empty() {
    is_on_stand(items, edition, given.stand, :notice(given.part))
  } else {
    every name in given.files { is_on_stand(items, edition, given.stand, :file(name)) }
  }
}

fn contents_for(given: Assignment) -> List<Content> {
  claim if given.files.is_empty() { result.has(:notice(given.part)) }
  claim every name in given.files { result.has(:file(name)) }

  if given.files.is_empty() { [:notice(given.part)] } else { given.files.map(name => :file(name)) }
}

// Who reads from each file on each stand.
type Readers = Map<(Text, Content), List<Reader>>

spec fn is_listed(readers: Readers, given: Assignment) -> Bool {
  if given.files.is_empty() {
    readers.has((given.stand, :notice(given.part)))
  } else {
    every name in given.files { readers.has((given.stand, :file(name))) }
  }
}

fn add_reader(edit readers: Readers, given: Assignment) {
  claim is_listed(readers, given)
  claim every key, _ in old readers { readers.has(key) }

  needed = contents_for(given)
  for at, content in needed {
    invariant every done in needed[..at] { readers.has((given.stand, done)) }
    invariant every key, _ in old readers { readers.has(key) }

    reader = Reader { player: given.player, part: given.part }
    readers.get_or_insert((given.stand, content), []).push_unique(reader)
  }
}

fn items_of_piece(piece: AssignedPiece, position: Str) -> List<Item> {
  claim every given in piece.assignments { is_delivered(result, piece.edition, given) }
  claim every item in result { is_from(item, piece.edition) and item.position == position }

  var readers: Readers = Map()
  for at, given in piece.assignments {
    invariant every done in piece.assignments[..at] { is_listed(readers, done) }

    add_reader(edit readers, given)
  }

  readers.map(((stand, content), sharing) => Item {
    stand,
    position,
    piece: piece.edition.piece,
    edition: piece.edition.name,
    content,
    readers: sharing,
  })
}

// Everything that the stands need, in concert order. Positions are padded so that names sort that
// way too.
pub fn items_of(program: [AssignedPiece]) -> List<Item> {
  claim every piece in program {
    every given in piece.assignments { is_delivered(result, piece.edition, given) }
  }

  claim every item in result {
    any piece in program { is_from(item, piece.edition) }
  }

  width = max(2, "{program.size}".size)
  var items = List<Item>()
  for index, piece in program {
    items.append(items_of_piece(piece, (index + 1).zero_pad(width)))
  }

  items
}
