import ./contents { Reader }
import ./part { Part }
import ./plan { Wanted }

test "a fingerprint is SHA-256 in hex, so earlier records still apply" {
  expect fingerprint("abc") == "ba7816bf8f01cfea414140de5dae2223b00361a396177a9cb410ff61f20015ad"
}

test "a marking anywhere in a long file changes its fingerprint" {
  clean = List.filled(100_000, u8(0))
  var marked = copy clean
  marked[each(0, 50_000, 99_999)] = 1
  expect fingerprint(marked) != fingerprint(clean)
}

test "the record reads back as it was saved" (known: Record) {
  expect json.decode_saved<Record>(known.encoded()) == known
}

fn horn_for(stand: Str, bytes: Str) -> Wanted {
  item = Item {
    stand,
    position: "01",
    piece: "Egmont",
    edition: "Henle",
    content: :file("Horn.pdf"),
    readers: [],
  }

  Wanted { item, fingerprint: fingerprint(bytes) }
}

test "a marked copy that's about to move is still marked if the fill stops first" {
  var known = Record.new()
  (here, there) = (horn_for("A", "pencil"), horn_for("B", "pencil"))
  label = here.item.label()
  marked = known.describe("A", true, here.item.file_name(), label, "pencil")

  // The library has taken up the markings, so they're handed out in the same fill.
  known.note(:add(here))
  known.note(:move(marked, there))
  expect known.describe(each("A", "B"), true, marked.name, label, "pencil").is_marked
}

test "a record from before copies kept their own history still reads" {
  saved = `{"stands":{"A":{"Horn":{"handed_out":["1"],"found_marked":[],"players":["Hal"]}}}}`
  known = json.decode_saved<Record>(saved)
  expect known.is_clean("A", "Horn", "1") and known.bowings.is_empty()
  expect known.describe("A", true, "01 Horn", "Horn", "pencil").history.players == ["Hal"]
}

type Position = first | encore
type Player = ann | bea
data Delivery { is_left: Bool, position: Position, player: Player, version: u8, is_fresh: Bool }

test "each copy in a folder is remembered with its own player and original" (
  deliveries: List<Delivery>,
) {
  var known = Record.new(), latest = Map<Text, (Wanted, Player)>()
  for delivery in deliveries {
    horn = horn_for(if delivery.is_left { "A" } else { "B" }, "version {delivery.version}")
    item = Item {
      ..horn.item,
      position: (Int(delivery.position) + 1).zero_pad(2),
      readers: [Reader { player: delivery.player.name, part: Part { instrument: "Horn" } }],
    }

    wanted = Wanted { ..horn, item }
    elsewhere = known.describe("C", false, item.file_name(), item.label(), "pencil")
    arriving = Held { ..elsewhere, history: History { players: [], original: wanted.fingerprint } }
    known.note(if delivery.is_fresh { :add(wanted) } else { :move(arriving, wanted) })
    latest["{item.stand}/{item.file_name()}"] = (wanted, delivery.player)
  }

  for _, (wanted, player) in latest {
    item = wanted.item
    found = known.describe(item.stand, false, item.file_name(), item.label(), "more pencil").history
    expect found.players == [player.name] and found.original == wanted.fingerprint
  }
}
