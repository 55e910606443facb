// The names by which publishers and librarians know each instrument.
import unicode

// The instruments that one player might change between.
pub type Family =
  | flutes
  | oboes
  | clarinets
  | bassoons
  | saxophones
  | horns
  | trumpets
  | low_brass
  | percussion
  | harps
  | keyboards
  | strings

// The other spellings are in lower case, and those in English are singular.
pub table Instrument | title: Str        | family: Family | spellings: Str {
  piccolo            | "Piccolo"         | :flutes        | "picc,ottavino,flauto piccolo,petite flûte"
  flute              | "Flute"           | :flutes        | "fl,flauto,flauti,flöte,flöten,flûte"
  alto_flute         | "Alto Flute"      | :flutes        | "alto fl,altflöte"
  oboe               | "Oboe"            | :oboes         | "ob,oboi,oboen,hautbois"
  english_horn       | "English Horn"    | :oboes         | "eh,eng horn,cor anglais,corno inglese"
  clarinet           | "Clarinet"        | :clarinets     | "cl,clarinetto,clarinetti,klarinette"
  e_flat_clarinet    | "E-flat Clarinet" | :clarinets     | "piccolo clarinet"
  bass_clarinet      | "Bass Clarinet"   | :clarinets     | "bcl,bass cl,clarinetto basso"
  bassoon            | "Bassoon"         | :bassoons      | "bsn,fg,fagott,fagotto,fagotti,basson"
  contrabassoon      | "Contrabassoon"   | :bassoons      | "cbsn,contra bassoon,double bassoon,kontrafagott"
  alto_sax           | "Alto Saxophone"  | :saxophones    | "alto sax"
  tenor_sax          | "Tenor Saxophone" | :saxophones    | "tenor sax"
  horn               | "Horn"            | :horns         | "hn,french horn,cor,corno,corni,hörner"
  wagner_tuba        | "Wagner Tuba"     | :horns         | "wagnertuba"
  trumpet            | "Trumpet"         | :trumpets      | "tpt,tromba,trombe,trompete,trompette"
  cornet             | "Cornet"          | :trumpets      | "cnt"
  trombone           | "Trombone"        | :low_brass     | "tbn,trb,tromboni,posaune,posaunen"
  bass_trombone      | "Bass Trombone"   | :low_brass     | "bass tbn,trombone basso"
  tuba               | "Tuba"            | :low_brass     | "tba"
  timpani            | "Timpani"         | :percussion    | "timp,pauken,timbale"
  percussion         | "Percussion"      | :percussion    | "perc,schlagzeug"
  harp               | "Harp"            | :harps         | "hp,arpa,harfe,harpe"
  piano              | "Piano"           | :keyboards     | "pno,pianoforte,klavier"
  celesta            | "Celesta"         | :keyboards     | "celeste"
  organ              | "Organ"           | :keyboards     | "organo,orgel,orgue"
  violin             | "Violin"          | :strings       | "vn,vln,violino,violini,violine,violon"
  viola              | "Viola"           | :strings       | "va,vla,bratsche"
  cello              | "Cello"           | :strings       | "vc,vlc,celli,violoncello,violoncelli"
  double_bass        | "Double Bass"     | :strings       | "db,cb,bass,basso,contrabass,contrabasso,kontrabass"
}

const by_spelling: Map<Text, Instrument> = index_spellings()

fn index_spellings() -> Map<Text, Instrument> {
  var index = Map<Text, Instrument>()
  for instrument in Instrument.all {
    index[instrument.title.lower_ascii()] = instrument
    for spelling in instrument.spellings.split(',') { index[spelling] = instrument }
  }

  index
}

fn singular(word: Str) -> Str {
  if word.ends_with("sses") { return word.trim_suffix("es") }
  if word.size < 3 or ["ss", "is", "us"].any(ending => word.ends_with(ending)) { return word }
  word.trim_suffix("s")
}

fn capitalized(word: Str) -> Text {
  var letters = ""
  for letter in word.chars {
    letters.push_char(if letters.is_empty() { unicode.title_char(letter) } else { letter })
  }

  letters
}

// These make a different part, wherever they stand in its name.
pub fn is_role(word: Str) -> Bool { word is "solo" | "offstage" | "banda" }

// The words that name the instrument itself, in the singular.
fn instrument_words(words: [Text]) -> List<Text> {
  var kept = words.filter(word => not is_role(word))
  if kept.pop() is some(last) { kept.push(singular(last)) }
  kept
}

// Looks up an instrument by the lower-case words of its name.
pub fn find(words: [Text]) -> Instrument? { by_spelling.get(instrument_words(words).join(" ")) }

// The one spelling by which these lower-case words are compared and shown. A word that isn't
// understood is kept, so that a Bass Flute is never taken for a Flute.
pub fn standard_name(words: [Text], key: Text?) -> Text {
  var name = words.filter(word => is_role(word)).sorted().map(word => capitalized(word))
  match find(words) {
    // The small clarinets have their own player, unlike those in A, B-flat and C.
    some(:clarinet) if key == "Eb" or key == "D" => name.push(Instrument.e_flat_clarinet.title)
    some(instrument) => name.push(instrument.title)
    none => name.append(instrument_words(words).map(word => capitalized(word)))
  }

  name.join(" ")
}

// Whether this is the standard name of a plain wind instrument, whose players have numbered chairs.
pub fn has_chairs(name: Str) -> Bool {
  name is "Flute" | "Oboe" | "Clarinet" | "Bassoon" | "Horn" | "Trumpet" | "Cornet" | "Trombone"
}

// Whether one of the words ends in one of these nouns, once it's spelled out. So this finds
// instruments that aren't known too, such as "Alto Cl." and "Bassposaune".
fn has_noun(words: [Text], nouns: [Str]) -> Bool {
  words.any(word => {
    spelled_out = standard_name([word], none).lower_ascii()
    nouns.any(noun => spelled_out.ends_with(noun))
  })
}

// Whether these words name a clarinet of any size.
pub fn is_clarinet(words: [Text]) -> Bool { has_noun(words, ["clarinet", "klarinette"]) }

// Whether they name a clarinet, a trombone or a tuba, beside which "Contrabass" may be a size.
pub fn comes_in_contrabass(words: [Text]) -> Bool {
  is_clarinet(words) or has_noun(words, ["trombone", "posaune", "tuba"])
}

// Whether these words say where something is played, as "Offstage Brass" does.
pub fn has_place(words: [Text]) -> Bool {
  words.any(word => word is "offstage" | "onstage" | "stage" | "banda")
}

// By themselves, these only say which size an instrument is, or which role it has.
fn is_qualifier(word: Str) -> Bool {
  is_role(word) or word is "soprano" | "alto" | "tenor" | "baritone" | "contra"
}

// Whether these words, though they stand apart from an instrument's name, could belong to it and
// make it another instrument, as "Alto" does for "Flute", but not for "Soprano".
pub fn could_qualify(words: [Text], name: [Text]) -> Bool {
  if words.is_empty() or words == name or find(words) is not none { return false }
  if name.all(word => is_qualifier(word)) { return false }

  has_place(words)
    or words.all(word => is_qualifier(word))
    or (find(words + name) is some(joined) and joined != find(name))
}
