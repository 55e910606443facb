import ./assignment
import ./concert { Seat }
import ./library { PartFile }

test "names sort in concert order, however long the program is" {
  harp = Part { instrument: "Harp" }
  count = each(1, 9, 10, 99, 100, 101)
  program = List.filled_by(
    count,
    index => assignment.assign([Seat { stand: "Harp", player: "Hal", parts: [harp] }], Edition {
      piece: "Dance {count - index}",
      name: "Urtext",
      files: [PartFile { name: "Harp.pdf", parts: [harp] }],
    }),
  )

  items = items_of(program).sorted_by(item => item.file_name())
  expect items.map(item => item.piece) == program.map(piece => piece.edition.piece)
  expect items.map(item => item.position.to_int()) == List.filled_by(count, at => some(at + 1))
}
