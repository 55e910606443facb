// Which of a player's marked copies follows her, when she has left several behind.
import server/scenarios { read_file, remove_file, write_file }
import ./helpers { changes_by, on_stands, plan_and_fill, record_path, run_fill, with_library }
import ./samples { ann_at, bolero_h, cello, egmont_h }

// Ann gave up her "old" markings at D1 when she moved to D2, where she has made "new" ones.
fn with_old_and_new_markings(scene: fn()) {
  with_library(["Bolero/H/Cello.pdf", "Egmont/H/Cello.pdf"], () => {
    plan_and_fill("{ann_at("D1")}stand D2\n  Bob: Cello\n{egmont_h}")
    write_file("folders/D1/{cello}", "old")
    plan_and_fill(ann_at("D2") + egmont_h)
    write_file("folders/D2/{cello}", "new")
    scene()
  })
}

test "a player's latest markings follow her, and not those that she gave up" with scenarios {
  with_old_and_new_markings(() => {
    if each("stays", "is dropped") == "is dropped" { plan_and_fill(ann_at("D2") + bolero_h) }
    stand = each("D3", "D2", "D1")
    plan_and_fill(ann_at(stand) + egmont_h)
    expect on_stands()
      == Map.of_pairs([("{stand}/{cello}", "new"), ("D1/Set aside/{cello}", "old")])
  })
}

test "a copy that's changed in Set aside keeps its turn" with scenarios {
  with_old_and_new_markings(() => {
    // Both end up in one Set aside, with "old" under the first name.
    plan_and_fill(ann_at("D1") + egmont_h)
    for _ in 0..each(1, 2) { plan_and_fill(ann_at("D1") + bolero_h) }
    changed = each("old", "new")
    for path, text in on_stands() {
      if text == changed { write_file("folders/{path}", "{text}, changed") }
    }

    stand = each("D1", "D3")
    plan_and_fill(ann_at(stand) + egmont_h)
    expect on_stands()["{stand}/{cello}"].starts_with("new")
  })
}

test "a copy that's put in Set aside by hand was in the folder at the last fill" with scenarios {
  with_old_and_new_markings(() => {
    write_file("folders/D2/Set aside/{cello}", "by hand")
    is_moved = each(true, false)
    if is_moved { remove_file("folders/D2/{cello}") }
    if each(true, false) { plan_and_fill(ann_at("D2") + bolero_h) }
    plan_and_fill(ann_at("D3") + egmont_h)
    expect on_stands()["D3/{cello}"] == if is_moved { "by hand" } else { "new" }
  })
}

// Leaves the record as it was written before it had a timeline.
fn forget_timeline() {
  saved = read_file(record_path) else panic("a fill saves it")
  (earlier, some(_)) = saved.cut_text(",\n  \"timeline\"") else panic("it's the last field")
  write_file(record_path, "{earlier}}")
}

test "copies that an earlier version set aside tie as the oldest" with scenarios {
  with_old_and_new_markings(() => {
    is_tie = each(true, false)
    if is_tie { plan_and_fill(ann_at("D2") + bolero_h) }
    forget_timeline()
    if each(true, false) { plan_and_fill(ann_at("D2") + bolero_h) }

    stand = each("D1", "D2", "D3")
    plan_and_fill(ann_at(stand) + egmont_h)
    expect on_stands()["{stand}/{cello}"] == if is_tie and stand != "D2" { "old" } else { "new" }
  })
}

test "her latest markings still follow her after a fill that's cut short" with scenarios {
  set_time_limit(120s)
  with_old_and_new_markings(() => {
    is_dropped = each(true, false)
    if is_dropped { plan_and_fill(ann_at("D2") + bolero_h) }
    write_file("concert", ann_at("D3") + if is_dropped { egmont_h } else { bolero_h })
    _ = simulate(() => run_fill())

    _ = changes_by("fill", ann_at("D4") + egmont_h)
    expect on_stands()["D4/{cello}"] == "new"
    expect on_stands()["D1/Set aside/{cello}"] == "old"
  })
}
