// Remembers when each copy in Set aside was last in its stand's folder.
//
// Time is counted in fills, since a clock may be wrong. Each fill has two times: when it finds the
// folders, and when it leaves them. Whatever was set aside before there was a timeline has time 0.
import ./plan { Held, Step }

// Both maps are by stand and then by a name. `set_aside` has the names that the last fill found
// there, so a copy keeps its time if it's changed. One that has arrived since takes its time from
// `in_folder`, which says when the folder last had a copy with its label.
pub data Timeline {
  now: Int = 0,
  set_aside: Map<Text, Map<Text, Int>> = Map(),
  in_folder: Map<Text, Map<Text, Int>> = Map(),
}

// When this copy, which is in the stand's Set aside, was last in its folder.
pub fn Timeline.left_at(self, stand: Str, name: Str, label: Str) -> Int {
  @set_aside.get(stand)?.get(name) else @in_folder.get(stand)?.get(label) else 0
}

fn Timeline.note_in_folder(edit self, stand: Str, label: Str, time: Int) {
  @in_folder.get_or_insert(stand, Map())[label] = time
}

// Notes a fill that's about to take these steps.
pub fn Timeline.note_fill(edit self, steps: [Step]) {
  (start, end) = (@now + 1, @now + 2)
  @now = end
  for step in steps {
    if step is :keep(_, wanted) | :move(_, wanted) | :replace(_, wanted) | :add(wanted) {
      @note_in_folder(wanted.item.stand, wanted.item.label(), end)
    }
  }

  // A copy that's to be removed ends up in Set aside if it's marked meanwhile, and one that's to
  // come back stays there if the fill is cut short.
  @set_aside.clear()
  for step in steps {
    if step is :set_aside(held) | :remove(held) and not held.is_aside {
      @note_in_folder(held.stand, held.label, start)
    } else if step is :leave_aside(held) | :move(held, _) and held.is_aside {
      @set_aside.get_or_insert(held.stand, Map())[held.name] = held.left_at
    }
  }
}
