// A marked copy stays, follows its player or is set aside, and is never taken for a clean one.
import server/scenarios { main_host, write_file }
import ./helpers { changes_by, on_stands }
import ./samples { duet, left_flute, right_horn, with_marked_duet }

test "markings follow a player who changes stands" with scenarios {
  with_marked_duet(() => {
    swapped = "stand Left\n Hal: Horn 1\nstand Right\n Ann: Flute 1\npiece Egmont\nedition Henle"
    expect changes_by("fill", swapped) == """
      Right
        remove   01 Egmont [Henle] Horn 1.pdf
        move in  01 Egmont [Henle] Flute 1.pdf (marked; from Left/01 Egmont [Henle] Flute 1.pdf)

      Left
        add  01 Egmont [Henle] Horn 1.pdf

      3 changes made.
      """
    expect on_stands() == Map.of_pairs([
      ("Left/01 Egmont [Henle] Horn 1.pdf", "Egmont/Henle/Horn 1.pdf"),
      ("Right/01 Egmont [Henle] Flute 1.pdf", "Ann's pencil"),
    ])
  })
}

test "a marked copy is set aside while it isn't needed, and then comes back" with scenarios {
  with_marked_duet(() => {
    before = on_stands()
    _ = changes_by("fill", "stand Left\n Ann: Flute 1\npiece Bolero\nedition Kalmus")
    expect on_stands() == Map.of_pairs([
      ("Left/01 Bolero [Kalmus] Flute 1.pdf", "Bolero/Kalmus/Flute 1.pdf"),
      ("Left/Set aside/01 Egmont [Henle] Flute 1.pdf", "Ann's pencil"),
    ])
    expect not main_host().edit_disk(disk => disk.is_folder("folders/Right"))

    _ = changes_by("fill", duet)
    expect on_stands() == before
  })
}

test "two marked copies with one name are both kept" with scenarios {
  with_marked_duet(() => {
    write_file("folders/Left/Set aside/01 Egmont [Henle] Flute 1.pdf", "last year's pencil")
    _ = changes_by("fill", duet.replace("Flute 1", "Horn 2"))
    expect on_stands()["Left/Set aside/01 Egmont [Henle] Flute 1.pdf"] == "last year's pencil"
    expect on_stands()["Left/Set aside/02 Egmont [Henle] Flute 1.pdf"] == "Ann's pencil"
  })
}

test "a copy that was set aside is reported as out of date, whoever has had the stand since"
    with scenarios {
  with_marked_duet(() => {
    flute_on = "stand Left\n Hal: Horn 1\nstand Right\n Bea: Flute 1\npiece Egmont\nedition Henle"
    write_file("library/Egmont/Henle/Flute 1.pdf", "corrected")
    _ = changes_by("fill", flute_on)
    write_file("folders/Right/01 Egmont [Henle] Flute 1.pdf", "Bea's pencil")
    _ = changes_by("fill", flute_on.replace("Right", "Left"))
    _ = changes_by("fill", flute_on)

    expect changes_by("fill", duet).contains("the library's file has changed since")
    expect on_stands()[left_flute] == "Ann's pencil"
  })
}

// Markings that come to have the same bytes as a fresh copy.

test "markings that were copied into the library still count as markings" with scenarios {
  with_marked_duet(() => {
    write_file("library/Egmont/Henle/Flute 1.pdf", "Ann's pencil")
    expect changes_by("fill", duet) == "The folders are up to date."
    write_file("library/Egmont/Henle/Flute 1.pdf", "erased again")
    _ = changes_by("fill", duet)
    expect on_stands()[left_flute] == "Ann's pencil"
  })
}

test "a marked copy stays marked on a stand that was once handed the same bytes" with scenarios {
  with_marked_duet(() => {
    write_file("library/Egmont/Henle/Flute 1.pdf", "Ann's pencil")
    _ = changes_by("fill", duet.replace("Horn 1", "Flute 1"))
    _ = changes_by("fill", duet)
    _ = changes_by("fill", "stand Right\n Ann: Flute 1\npiece Egmont\nedition Henle")

    write_file("library/Egmont/Henle/Flute 1.pdf", "erased again")
    _ = changes_by("fill", duet.replace("Flute 1", "Horn 2"))
    expect on_stands().values().has("Ann's pencil")
  })
}

test "markings that were made in Set aside survive being handed out" with scenarios {
  with_marked_duet(() => {
    write_file("folders/Right/Set aside/01 Egmont [Henle] Horn 1.pdf", "Hal's pencil")
    write_file("library/Egmont/Henle/Horn 1.pdf", "Hal's pencil")
    _ = changes_by("fill", duet)
    expect on_stands()[right_horn] == "Hal's pencil"

    write_file("library/Egmont/Henle/Horn 1.pdf", "erased again")
    _ = changes_by("fill", duet)
    expect on_stands().get("Right/Set aside/01 Egmont [Henle] Horn 1.pdf") == "Hal's pencil"
  })
}
