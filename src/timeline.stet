// Remembers when each copy in Set aside was last in its stand's folder.
//
// Time is counted in fills, since a clock may be wrong. Each fill has two times: when it finds the
// folders, and when it leaves them. Whatever was set aside before there was a timeline has time 0.
import json { Json }
import ./plan { Held, Step }

pub data Timeline {
  now: Int = 0,

  // By stand and name, when each copy that the last fill found in Set aside left its folder. It
  // goes by name, unlike its history, so that it keeps its time if it's changed.
  left_at_by_name: Map<Text, Map<Text, Int>> = Map(),

  // By stand and label, when the folder last had such a copy. One that has arrived in Set aside
  // since the last fill takes this time.
  last_held_by_label: Map<Text, Map<Text, Int>> = Map(),
}

// Folders that are already filled have these names in their records, and have the times apart from
// the copies' histories.
pub Timeline is Json {
  left_at_by_name as "set_aside"
  last_held_by_label as "in_folder"
}

// When this copy, which is in the stand's Set aside, was last in its folder.
pub fn Timeline.left_at(self, stand: Str, name: Str, label: Str) -> Int {
  @left_at_by_name.get(stand)?.get(name) else @last_held_by_label.get(stand)?.get(label) else 0
}

fn Timeline.note_held(edit self, stand: Str, label: Str, time: Int) {
  @last_held_by_label.get_or_insert(stand, Map())[label] = time
}

// Notes a fill that's about to take these steps.
pub fn Timeline.note_fill(edit self, steps: [Step]) {
  (start, end) = (@now + 1, @now + 2)
  @now = end
  for step in steps {
    if step is :keep(_, wanted) | :move(_, wanted) | :replace(_, wanted) | :add(wanted) {
      @note_held(wanted.item.stand, wanted.item.label(), end)
    }
  }

  // A copy that's to be removed ends up in Set aside if it's marked meanwhile, and one that's to
  // come back stays there if the fill is cut short.
  @left_at_by_name.clear()
  for step in steps {
    if step is :set_aside(held) | :remove(held) and not held.is_aside {
      @note_held(held.stand, held.label, start)
    } else if step is :leave_aside(held) | :move(held, _) and held.is_aside {
      @left_at_by_name.get_or_insert(held.stand, Map())[held.name] = held.left_at
    }
  }
}
