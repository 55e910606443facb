// Remembers what was put on each stand, which is how a marked copy is told from a clean one.
//
// It's saved before the steps that it describes, and no fingerprint is ever dropped from it. So
// it's right about every copy, wherever a fill was cut short.
import codec
import json { Json }
import sha256
import unicode { name_key }
import ./contents { Item }
import ./plan { Fingerprint, Held, Step }

data Entry {
  handed_out: List<Fingerprint> = [],
  found_marked: List<Fingerprint> = [],
  players: List<Text> = [],
  original: Fingerprint? = none,
}

// The entries are by stand, and then by label.
pub type Record { stands: Map<Text, Map<Text, Entry>> = Map() }
pub Record is Json { is_saved = true }

pub fn Record.new() -> Record { Record {} }

pub fn fingerprint(bytes: [u8]) -> Fingerprint { codec.hex(sha256.sha256(bytes)) }

fn Record.entry(self, stand: Str, label: Str) -> read Entry? { (try @stands.get(stand)).get(label) }

fn Record.entry_for(edit self, stand: Str, label: Str) -> edit Entry {
  @stands.get_or_insert(stand, Map()).get_or_insert(label, Entry {})
}

pub fn Record.stand_names(self) -> List<Text> { @stands.keys() }

// A stand keeps its folder if it's typed in another case, which many disks take for the same name.
pub fn Record.folder_name(self, stand: Str) -> Text {
  if @stands.has(stand) { return stand }
  @stands.keys().first_where(known => name_key(known) == name_key(stand)) else stand
}

pub fn Record.knows(self, stand: Str, label: Str) -> Bool { @entry(stand, label) is not none }

// Anything else counts as marked, even if that's only because the record was lost. A marked copy
// stays marked if it later becomes the library's own file, as a leader's bowings may.
pub fn Record.is_clean(self, stand: Str, label: Str, contents: Str) -> Bool {
  claim if result { @stands[stand][label].handed_out.has(contents) }

  @entry(stand, label) is some(entry)
    and entry.handed_out.has(contents)
    and not entry.found_marked.has(contents)
}

// From now on, a file with this item's label on its stand is a copy, and not a stranger.
pub fn Record.introduce(edit self, item: Item) { _ = @entry_for(item.stand, item.label()) }

// Describes a file that was found on a stand.
pub fn Record.describe(
  self,
  stand: Str,
  is_aside: Bool,
  name: Str,
  label: Str,
  bytes: [u8],
) -> Held {
  contents = fingerprint(bytes)
  Held {
    stand,
    is_aside,
    name,
    label,
    fingerprint: contents,
    is_marked: not @is_clean(stand, label, contents),
    players: @entry(stand, label)?.players else [],
    original: @entry(stand, label)?.original,
  }
}

pub fn Record.note(edit self, step: Step) {
  match step {
    :add(wanted) | :replace(_, wanted) => {
      edit entry = @entry_for(wanted.item.stand, wanted.item.label())
      entry.handed_out.push_unique(wanted.fingerprint)
      (entry.players, entry.original) = (wanted.item.players(), wanted.fingerprint)
    }
    :keep(held, wanted) | :move(held, wanted) => {
      edit entry = @entry_for(wanted.item.stand, wanted.item.label())
      (entry.players, entry.original) = (wanted.item.players(), held.original)
      if held.is_marked { entry.found_marked.push_unique(held.fingerprint) }
    }
    :set_aside(held) | :leave_aside(held) =>
      @entry_for(held.stand, held.label).found_marked.push_unique(held.fingerprint)
    :remove(_) => {}
  }
}
