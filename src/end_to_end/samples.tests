// A small library, and the concerts that several subjects start from.
import server/scenarios { write_file }
import ./helpers { changes_by, with_library }

pub const sample_library: List<Text> = [
  "Bolero/Durand/Flute 1.pdf",
  "Bolero/Durand/Flute 3 and Piccolo.pdf",
  "Bolero/Durand/Horns 1-2.pdf",
  "Bolero/Durand/Violin Ia.pdf",
  "Bolero/Durand/Violin Ib.pdf",
  "Bolero/Kalmus/Flute 1.pdf",
  "Bolero/Kalmus/Oboe 1.pdf",
  "Egmont/Henle/Flute 1.pdf",
  "Egmont/Henle/Horn 1.pdf",
  "Egmont/Henle/Horn 2.pdf",
  "Egmont/Henle/Violin 1.pdf",
]

pub table Work | title: Str {
  egmont       | "Egmont"
  bolero       | "Bolero"
}

pub const egmont = "piece Egmont\nedition Henle\n"
pub const durand_bolero = "piece Bolero\nedition Durand\n"

// These are for tests that stock a library of their own.
pub const egmont_h = "piece Egmont\nedition H\n"
pub const bolero_h = "piece Bolero\nedition H\n"
pub const carmen = "piece Carmen\nedition Peters\n"

pub const duet = """
  stand Left
    Ann: Flute 1
  stand Right
    Hal: Horn 1
  piece Egmont
  edition Henle
  """

pub const left_flute = "Left/01 Egmont [Henle] Flute 1.pdf"
pub const right_horn = "Right/01 Egmont [Henle] Horn 1.pdf"

// Starts with the duet's folders filled, and Ann's copy marked.
pub fn with_marked_duet(scene: fn()) {
  with_library(sample_library, () => {
    _ = changes_by("fill", duet)
    write_file("folders/{left_flute}", "Ann's pencil")
    scene()
  })
}

pub const cello = "01 Egmont [H] Cello.pdf"

pub fn ann_at(stand: Str) -> Text { "stand {stand}\n  Ann: Cello\n" }
