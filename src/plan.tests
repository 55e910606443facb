import ./contents { Reader }
import ./part { Part }

fn need(stand: Str, file: Str, position: Str = "01", player: Str = "Ann") -> Wanted {
  item = Item {
    stand,
    position,
    piece: "Bolero",
    edition: "Durand",
    content: :file(file),
    readers: [Reader { player, part: Part { instrument: "Flute" } }],
  }

  Wanted { item, fingerprint: "fresh" }
}

fn clean(wanted: Wanted) -> Held {
  Held {
    stand: wanted.item.stand,
    name: wanted.item.file_name(),
    label: wanted.item.label(),
    fingerprint: wanted.fingerprint,
    is_marked: false,
  }
}

fn marked(wanted: Wanted) -> Held {
  Held { ..clean(wanted), fingerprint: "pencil", is_marked: true }
}

fn aside(held: Held) -> Held { Held { ..held, is_aside: true } }

const first = need("A", "Flute 1")
const second = need("A", "Flute 2")
const encore = need("A", "Flute 1", position: "05")

test "a copy that's in place is kept, marked or not" {
  existing = each(clean(first), marked(first))
  expect steps([first, second], [existing]) == [:keep(existing, first), :add(second)]
}

test "a copy that isn't needed is removed, unless it's marked" {
  expect steps([second], [clean(first)]) == [:remove(clean(first)), :add(second)]
  expect steps([second], [marked(first)]) == [:set_aside(marked(first)), :add(second)]
  expect steps([], [aside(marked(first))]) == [:leave_aside(aside(marked(first)))]
  expect steps([], [aside(clean(first))]) == [:remove(aside(clean(first)))]
}

test "a corrected part replaces a copy, unless it's marked" {
  corrected = Wanted { ..first, fingerprint: "corrected" }
  expect steps([corrected], [clean(first)]) == [:replace(clean(first), corrected)]
  expect steps([corrected], [marked(first)]) == [:keep(marked(first), corrected)]
}

test "a marked copy of another edition doesn't stay in the folder" {
  kalmus = Wanted { ..first, item: Item { ..first.item, edition: "Kalmus" } }
  expect steps([kalmus], [marked(first)]) == [:set_aside(marked(first)), :add(kalmus)]
}

test "a new order only renames" {
  existing = each(clean(first), marked(first))
  expect steps([encore], [existing]) == [:move(existing, encore)]
}

test "a piece that's played twice has two copies" {
  expect steps([first, encore], [marked(encore)]) == [:add(first), :keep(marked(encore), encore)]
}

test "a marked copy that was set aside comes back" {
  expect steps([first], [aside(marked(first))]) == [:move(aside(marked(first)), first)]
}

fn anns(held: Held) -> Held {
  Held { ..held, history: History { players: ["ann"], original: none } }
}

test "a marked copy that its stand no longer needs follows its player, and nobody else" {
  (moved, other) = (need("B", "Flute 1"), need("C", "Flute 1", player: "Bea"))
  existing = anns(each(marked(first), aside(marked(first))))
  expect steps([other, moved], [existing]) == [:add(other), :move(existing, moved)]
}

test "a marked copy stays on a stand that still needs it" {
  (moved, successor) = (need("B", "Flute 1"), need("A", "Flute 1", position: "02", player: "Bea"))
  existing = anns(marked(first))
  expect steps([moved, successor], [existing]) == [:add(moved), :move(existing, successor)]
}

test "a player's own markings come before those that were set aside at the new stand" {
  moved = need("B", "Flute 1")
  expect steps([moved], [aside(marked(moved)), anns(marked(first))])
    == [:leave_aside(aside(marked(moved))), :move(anns(marked(first)), moved)]
}

test "of a player's marked copies, the one that was in a folder last follows her" {
  target = need("C", "Flute 1")
  earlier = Held { ..anns(aside(marked(each(first, target)))), left_at: 1 }
  later = anns(marked(need("B", "Flute 1")))
  latest = each(later, Held { ..aside(later), left_at: 3 })
  expect steps([target], each([earlier, latest], [latest, earlier]))
    == [:leave_aside(earlier), :move(latest, target)]
}

test "on a tie, the stand's own copy follows her, or else the first" {
  target = need("C", "Flute 1")
  [one, other, own] = [first, need("B", "Flute 1"), target].map(at => anns(aside(marked(at))))
    else panic("there are three")
  expect steps([target], [one, own]) == [:leave_aside(one), :move(own, target)]
  expect steps([target], [one, other]) == [:leave_aside(other), :move(one, target)]
}

test "a later copy doesn't follow anyone else, or leave a stand that needs it" {
  (target, successor) = (need("C", "Flute 1"), need("B", "Flute 1", player: "Bea"))
  (earlier, later) = (anns(aside(marked(first))), marked(successor))
  expect steps([target], [earlier, later]) == [:set_aside(later), :move(earlier, target)]
  expect steps([target, successor], [earlier, anns(later)])
    == [:move(earlier, target), :keep(anns(later), successor)]
}

const middle = need("A", "Flute 1", position: "03")

test "a marked copy that would be set aside takes the earliest clean copy's place" {
  opening = Held { ..clean(first), fingerprint: each("fresh", "outdated") }
  expect steps([first, middle], [opening, clean(middle), marked(encore)])
    == [:remove(opening), :move(marked(encore), first), :keep(clean(middle), middle)]
}

test "a marked copy never displaces another" {
  expect steps([first], [marked(first), marked(encore)])
    == [:set_aside(marked(encore)), :keep(marked(first), first)]
  expect steps([first, middle], [marked(first), clean(middle), marked(encore)])
    == [:remove(clean(middle)), :keep(marked(first), first), :move(marked(encore), middle)]
}

test "a copy displaces nothing if it's empty, or from another stand or file" {
  existing = each(
    Held { ..marked(encore), is_empty: true },
    anns(marked(need("B", "Flute 1"))),
    marked(second),
  )

  expect steps([first], [clean(first), existing])
    == [:set_aside(existing), :keep(clean(first), first)]
}

test "a copy that's already set aside displaces nothing" {
  existing = anns(aside(marked(encore)))
  expect steps([first], [clean(first), existing])
    == [:leave_aside(existing), :keep(clean(first), first)]
}

test "a marked copy that can follow its player, or fill a gap, displaces nothing" {
  (existing, target) = (anns(marked(encore)), each(need("B", "Flute 1"), middle))
  expect steps([first, target], [clean(first), existing])
    == [:keep(clean(first), first), :move(existing, target)]
}
