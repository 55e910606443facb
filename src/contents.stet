// Works out what belongs in each stand's folder.
import ./assignment { AssignedPiece, Assignment }
import ./part { Part }

pub type Content = file(name: Text) | notice(missing: Part)

pub data Reader { player: Text, part: Part }

// One file that a stand needs. Players who share a stand and a file share the copy.
pub data Item {
  stand: Text,
  position: Text,  // The piece's place in the concert, as in "02".
  piece: Text,
  edition: Text,
  content: Content,
  readers: List<Reader>,
}

// Says what a copy is, whichever stand it's on and wherever its piece comes in the concert.
pub fn Item.label(self) -> Text {
  match @content {
    :file(name) => "{@piece} [{@edition}] {name}"
    :notice(missing) => "{@piece} - MISSING {missing.title()}.txt"
  }
}

pub fn Item.file_name(self) -> Text { "{@position} {@label()}" }

pub fn Item.players(self) -> List<Text> { Set.of(@readers.map(reader => reader.player)).keys() }

pub fn Item.notice_text(self, missing: Part) -> Text {
  "MISSING PART\n{@piece}: {missing.title()}, for {@players().join(", ")}.\n"
    + "The library has no file for this part in the {@edition} edition.\n"
}

fn contents_for(given: Assignment) -> List<Content> {
  if given.files.is_empty() { [:notice(given.part)] } else { given.files.map(name => :file(name)) }
}

fn items_of_piece(piece: AssignedPiece, position: Str) -> List<Item> {
  var readers = Map<(Text, Content), List<Reader>>()
  for given in piece.assignments {
    for content in contents_for(given) {
      reader = Reader { player: given.player, part: given.part }
      readers.get_or_insert((given.stand, content), []).push_unique(reader)
    }
  }

  readers.map(((stand, content), sharing) => Item {
    stand,
    position,
    piece: piece.edition.piece,
    edition: piece.edition.name,
    content,
    readers: sharing,
  })
}

// Everything that the stands need, in concert order. Positions are padded so that names sort that
// way too.
pub fn items_of(program: [AssignedPiece]) -> List<Item> {
  width = max(2, "{program.size}".size)
  var items = List<Item>()
  for index, piece in program {
    items.append(items_of_piece(piece, (index + 1).zero_pad(width)))
  }

  items
}
