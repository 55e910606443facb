// Remembers what was put on each stand, which is how a marked copy is told from a clean one.
//
// It's saved before the steps that it describes, and keeps the fingerprint of every copy that's
// still on a stand. So it's right about every copy, wherever a fill was cut short.
import codec
import json { Json }
import sha256
import unicode { name_key }
import ./bowings { Bowings, Owner, Taken }
import ./contents { Item }
import ./plan { Fingerprint, Held, History, Step, Wanted }
import ./timeline { Timeline }

fn fresh_history(wanted: Wanted) -> History {
  bowings: List<Fingerprint> = if wanted.has_bowings() { [wanted.fingerprint] } else { [] }
  original = wanted.bowed?.made_on else wanted.fingerprint
  History { players: wanted.item.players(), original, bowings }
}

// What's known of one stand's copies of one file.
data Entry {
  handed_out: List<Fingerprint> = [],
  found_marked: List<Fingerprint> = [],

  // These three are the `History` of the latest copy in the folder. They're spelled out because the
  // saved record has them at this level, where any of them may be missing.
  players: List<Text> = [],
  original: Fingerprint? = none,
  bowings: List<Fingerprint> = [],

  // Each copy also has a history of its own. Set aside may rename a copy, so there it goes by its
  // contents. In the folder, where it's still being marked, it goes by its name.
  aside_histories: Map<Fingerprint, History> = Map(),
  folder_histories: Map<Text, History> = Map(),
}

// Folders that are already filled have these names in their records.
Entry is Json {
  aside_histories as "set_aside"
  folder_histories as "in_folder"
}

fn Entry.latest_history(self) -> History {
  History { players: @players, original: @original, bowings: @bowings }
}

// A copy that has no history of its own takes that of the latest copy in the folder.
fn Entry.history_of(self, name: Str, contents: Fingerprint, is_aside: Bool) -> History {
  own = if is_aside { @aside_histories.get(contents) } else { @folder_histories.get(name) }
  own else @latest_history()
}

fn Entry.note_in_folder(edit self, name: Str, history: History) {
  (@players, @original, @bowings) = (history.players, history.original, history.bowings)
  @folder_histories[name] = history
}

// The entries are by stand, and then by label.
pub type Record {
  stands: Map<Text, Map<Text, Entry>> = Map(),
  pub readonly bowings: Taken = Map(),
  timeline: Timeline = Timeline {},
}

pub Record is Json { is_saved = true }

pub fn Record.new() -> Record { Record {} }

pub fn Record.encoded(self) -> Text { json.pretty(json.encode(self)) }

pub fn fingerprint(bytes: [u8]) -> Fingerprint { codec.hex(sha256.sha256(bytes)) }

fn Record.entry(self, stand: Str, label: Str) -> read Entry? { (try @stands.get(stand)).get(label) }

fn Record.entry_for(edit self, stand: Str, label: Str) -> edit Entry {
  @stands.get_or_insert(stand, Map()).get_or_insert(label, Entry {})
}

pub fn Record.stand_names(self) -> List<Text> { @stands.keys() }

// A stand keeps its folder if it's typed in another case, which many disks take for the same name.
pub fn Record.folder_name(self, stand: Str) -> Text {
  claim result == stand or name_key(result) == name_key(stand)

  if @stands.has(stand) { return stand }
  @stands.keys().first_where(known => name_key(known) == name_key(stand)) else stand
}

pub fn Record.knows(self, stand: Str, label: Str) -> Bool { @entry(stand, label) is not none }

pub spec fn Record.was_handed_out(self, stand: Text, label: Text, contents: Fingerprint) -> Bool {
  @stands.get(stand) is some(entries)
    and entries.get(label) is some(entry)
    and entry.handed_out.has(contents)
}

pub spec fn Record.was_found_marked(self, stand: Text, label: Text, contents: Fingerprint) -> Bool {
  @stands.get(stand) is some(entries)
    and entries.get(label) is some(entry)
    and entry.found_marked.has(contents)
}

// Anything else counts as marked, even if that's only because the record was lost. A marked copy
// stays marked if it later becomes the library's own file, as a leader's bowings may.
pub fn Record.is_clean(self, stand: Str, label: Str, contents: Str) -> Bool {
  claim result
    == (@was_handed_out(stand, label, contents) and not @was_found_marked(stand, label, contents))

  @entry(stand, label) is some(entry)
    and entry.handed_out.has(contents)
    and not entry.found_marked.has(contents)
}

// From now on, a file with this item's label on its stand is a copy, and not a stranger.
pub fn Record.introduce(edit self, item: Item) {
  claim every stand: Text, label: Text, contents: Fingerprint {
    @was_handed_out(stand, label, contents) == (old self).was_handed_out(stand, label, contents)
      and @was_found_marked(stand, label, contents)
        == (old self).was_found_marked(stand, label, contents)
  }

  _ = @entry_for(item.stand, item.label())
}

// Describes a file that was found on a stand.
pub fn Record.describe(
  self,
  stand: Str,
  is_aside: Bool,
  name: Str,
  label: Str,
  bytes: [u8],
) -> Held {
  claim result.stand == stand and result.is_aside == is_aside
  claim result.name == name and result.label == label
  claim result.fingerprint == fingerprint(bytes) and result.is_empty == bytes.is_empty()
  claim result.is_marked == not @is_clean(stand, label, fingerprint(bytes))

  contents = fingerprint(bytes)
  history = @entry(stand, label)?.history_of(name, contents, is_aside) else History.unknown()
  Held {
    stand,
    is_aside,
    name,
    label,
    fingerprint: contents,
    is_marked: not @is_clean(stand, label, contents),
    is_empty: bytes.is_empty(),
    history,
    left_at: if is_aside { @timeline.left_at(stand, name, label) } else { 0 },
  }
}

// The step puts a fresh copy with these contents on this stand.
spec fn hands_out(step: Step, stand: Text, label: Text, contents: Fingerprint) -> Bool {
  step is :add(wanted) | :replace(_, wanted)
    and wanted.item.stand == stand
    and wanted.item.label() == label
    and wanted.fingerprint == contents
}

// The step keeps a marked copy with these contents, which is on this stand before it or after it.
spec fn finds_marked(step: Step, stand: Text, label: Text, contents: Fingerprint) -> Bool {
  match step {
    :keep(held, wanted) | :move(held, wanted) => held.is_marked
      and held.fingerprint == contents
      and ((held.stand == stand and held.label == label)
        or (wanted.item.stand == stand and wanted.item.label() == label))
    :set_aside(held) | :leave_aside(held) =>
      held.fingerprint == contents and held.stand == stand and held.label == label
    :add(_) | :replace(_, _) | :remove(_) => false
  }
}

// The step puts bowings with these contents on this stand, for players other than their leader.
spec fn passes_on(step: Step, stand: Text, label: Text, contents: Fingerprint) -> Bool {
  hands_out(step, stand, label, contents)
    and step is :add(wanted) | :replace(_, wanted)
    and wanted.bowed is some(bowed)
    and not bowed.is_for_leader
}

// Bowings start out clean on a desk, even if a marked copy with their bytes was once there.
fn Record.clear_for_bowings(edit self, step: Step) {
  claim every stand: Text, label: Text, contents: Fingerprint {
    @was_handed_out(stand, label, contents) == (old self).was_handed_out(stand, label, contents)
      and @was_found_marked(stand, label, contents)
        == ((old self).was_found_marked(stand, label, contents)
          and not passes_on(step, stand, label, contents))
  }

  if step is :add(wanted) | :replace(_, wanted) and wanted.bowed?.is_for_leader == false {
    @entry_for(wanted.item.stand, wanted.item.label()).found_marked
      .retain(found => found != wanted.fingerprint)
  }
}

fn Record.note_marked(edit self, on_stand: Text, with_label: Text, found: Fingerprint) {
  claim every stand: Text, label: Text, contents: Fingerprint {
    @was_handed_out(stand, label, contents) == (old self).was_handed_out(stand, label, contents)
      and @was_found_marked(stand, label, contents)
        == ((old self).was_found_marked(stand, label, contents)
          or (stand, label, contents) == (on_stand, with_label, found))
  }

  @entry_for(on_stand, with_label).found_marked.push_unique(found)
}

// The record gains just what the step hands out or finds marked, and forgets neither.
fn Record.note(edit self, step: Step) {
  claim every stand: Text, label: Text, contents: Fingerprint {
    @was_handed_out(stand, label, contents)
      == ((old self).was_handed_out(stand, label, contents)
        or hands_out(step, stand, label, contents))
  }

  claim every stand: Text, label: Text, contents: Fingerprint {
    @was_found_marked(stand, label, contents)
      == ((old self).was_found_marked(stand, label, contents)
        or finds_marked(step, stand, label, contents))
  }

  match step {
    :add(wanted) | :replace(_, wanted) => {
      edit entry = @entry_for(wanted.item.stand, wanted.item.label())
      entry.handed_out.push_unique(wanted.fingerprint)
      entry.note_in_folder(wanted.item.file_name(), fresh_history(wanted))
    }
    :keep(held, wanted) | :move(held, wanted) => {
      // A clean copy is the same as a fresh one, whatever an unfinished fill recorded for it.
      history = if held.is_marked {
        History { ..held.history, players: wanted.item.players() }
      } else {
        fresh_history(wanted)
      }

      @entry_for(wanted.item.stand, wanted.item.label())
        .note_in_folder(wanted.item.file_name(), history)
      if held.is_marked {
        // Which stand it ends up on depends on whether the fill is cut short.
        @note_marked(held.stand, held.label, held.fingerprint)
        @note_marked(wanted.item.stand, wanted.item.label(), held.fingerprint)
      }
    }
    :set_aside(held) | :leave_aside(held) => {
      @entry_for(held.stand, held.label).aside_histories[held.fingerprint] = held.history
      @note_marked(held.stand, held.label, held.fingerprint)
    }
    :remove(_) => {}
  }
}

spec fn stays_marked(
  known: Record,
  steps: [Step],
  stand: Text,
  label: Text,
  contents: Fingerprint,
) -> Bool {
  known.was_found_marked(stand, label, contents)
    and every step in steps { not passes_on(step, stand, label, contents) }
}

// The record as it has to be saved before a fill takes these steps.
pub fn Record.for_fill(self, steps: [Step]) -> Record {
  claim every stand: Text, label: Text, contents: Fingerprint {
    result.was_handed_out(stand, label, contents)
      == (@was_handed_out(stand, label, contents)
        or any step in steps { hands_out(step, stand, label, contents) })
  }

  claim every stand: Text, label: Text, contents: Fingerprint {
    result.was_found_marked(stand, label, contents)
      == (stays_marked(self, steps, stand, label, contents)
        or any step in steps { finds_marked(step, stand, label, contents) })
  }

  claim identical(result.bowings, @bowings)

  // No marked copy comes to count as clean, whether or not its step is taken.
  claim every step in steps {
    if step is :keep(held, _) | :move(held, _) | :set_aside(held) | :leave_aside(held)
        and held.is_marked {
      result.was_found_marked(held.stand, held.label, held.fingerprint)
    }
  }

  // All the clearing comes before any step is noted, so that a marked copy which has the bowings'
  // bytes, and is still there, is found marked again.
  var known = copy self
  for at, step in steps {
    invariant every stand: Text, label: Text, contents: Fingerprint {
      known.was_handed_out(stand, label, contents) == @was_handed_out(stand, label, contents)
        and known.was_found_marked(stand, label, contents)
          == stays_marked(self, steps[..at], stand, label, contents)
    }

    known.clear_for_bowings(step)
  }

  for at, step in steps {
    invariant every stand: Text, label: Text, contents: Fingerprint {
      known.was_found_marked(stand, label, contents)
        == (stays_marked(self, steps, stand, label, contents)
          or any done in steps[..at] { finds_marked(done, stand, label, contents) })
    }

    known.note(step)
  }

  known.timeline.note_fill(steps)
  known
}

// Makes these the owners' bowings, and remembers the marked copy that they were taken from.
pub fn Record.take_bowings(edit self, owners: [Owner], latest: Bowings, source: Held) {
  claim every one: Owner {
    @bowings.get(one) == if owners.has(one) { some(latest) } else { (old @bowings).get(one) }
  }

  for owner in owners { @bowings[owner] = latest }

  var history = History { ..source.history, original: source.history.original else latest.made_on }
  history.bowings.push_unique(latest.fingerprint)
  @entry_for(source.stand, source.label).note_in_folder(source.name, history)
  @note_marked(source.stand, source.label, source.fingerprint)
}

pub fn Record.drop_bowings(edit self, owners: [Owner]) {
  claim every one: Owner {
    @bowings.get(one) == if owners.has(one) { none } else { (old @bowings).get(one) }
  }

  for owner in owners { _ = @bowings.swap_remove(owner) }
}
