expect classes_of("i") == [:vowel, :front, :high, :front_or_j]
expect classes_of(each("a", "aː", "ã", "á")) == [:vowel, :low]
expect classes_of(each("tʃ", "t͡ʃ", "č", "tʃʰ")) == [:consonant, :stop, :voiceless, :palatal]
expect Class.front.has("ü") and not Class.back.has("ü")
expect classes_of(each("", "7", "ж", "H")).is_empty()

test "each letter has one height, or else one manner and one voicing" {
  for letter in each(Class.all).letters.chars {
    classes = classes_of("{letter}")
    expect classes.count(class => class is :vowel | :consonant) == 1
    expect classes.count(class => class is :high | :mid | :low | :voiced | :voiceless) == 1
    expect classes.count(class => class is :vowel | :nasal | :liquid | :glide | :stop | :fricative)
      == 1
  }
}

// The consonants of the International Phonetic Alphabet, laid out as on its chart. A cell has the
// voiceless letters, a slash and the voiced ones. Retroflex and throat sounds have no place's
// class.
const places: List<Class?> = [:labial, :coronal, none, :palatal, :velar, none]

const consonant_chart: List<(Class, Text)> = [
  (:stop, "pʘ/bɓ tʦǀǁǃ/dɗʣ ʈ/ɖ cʧǂ/ɟʄʤ kq/gɠɢʛ ʡʔ/"),
  (:nasal, "/mɱ /n /ɳ /ɲ /ŋɴ /"),
  (:fricative, "ɸfʍ/βv θsɬ/ðzɮ ʂ/ʐ ʃɕçɧ/ʒʑʝ xχ/ɣʁ ħʜh/ʕʢɦ"),
  (:liquid, "/ʙⱱ /lɫrɾɹɺ /ɭɽɻ /ʎ /ʟʀ /"),
  (:glide, "/wʋɥ / / /jɥ /ɰ /"),
]

// Likewise for the vowels, with the unrounded letters before the rounded ones.
const backnesses: List<Class?> = [:front, none, :back]

const vowel_chart: List<(Class, Text)> = [
  (:high, "iɪ/yʏ ɨ/ʉ ɯ/uʊ"),
  (:mid, "eɛ/øœ ɘəɚɜɝ/ɵɞ ɤʌ/oɔ"),
  (:low, "æ/ɶ aɐ/ ɑ/ɒ"),
]

// Every class that the charts give to each letter.
fn charted_classes() -> Map<Char, Set<Class>> {
  var classes = Map<Char, Set<Class>>()
  for (kind, chart, columns, halves) in [
    (Class.consonant, consonant_chart, places, [some(Class.voiceless), some(Class.voiced)]),
    (Class.vowel, vowel_chart, backnesses, [none, some(Class.rounded)]),
  ] {
    for (row, cells) in chart {
      for column, cell in cells.words().list() {
        for half, letters in cell.split('/').list() {
          own = [kind, row] + [columns[column], halves[half]].filter_map(class => class)
          for letter in letters.chars { classes.get_or_insert(letter, Set()).extend(own) }
        }
      }
    }
  }

  for letter, edit own in classes {
    if own.has(:front) or letter == 'j' { own.add(:front_or_j) }
  }

  classes
}

test "each class has exactly the letters that the chart gives it" {
  (class, charted) = (each(Class.all), charted_classes())
  expected = charted.keys().filter(letter => charted[letter].has(class))
  expect class.letters.char_list().sorted() == expected.sorted()
}

test "a letter keeps its classes whatever its length or marks" {
  mark = each("", "ː", "ʰ", "ʷ", "\u{301}", "\u{304}", "\u{32f}")
  for letter, own in charted_classes() {
    sound = unicode.nfc("{letter}{mark}")
    expect Set.of(classes_of(sound)) == own
    expect Class.all.all(class => class.has(sound) == own.has(class))
  }
}

const spellings = "tʃ=ʧ dʒ=ʤ ts=ʦ dz=ʣ t͡s=ʦ d͜ʒ=ʤ ch=ʧ sh=ʃ th=θ ng=ŋ č=ʧ š=ʃ ž=ʒ ñ=ɲ þ=θ ü=y ö=ø ä=æ ı=ɯ ɡ=g ʻ=ʔ '=ʔ"

test "a common spelling is classed as the letter that it stands for" {
  mark = each("", "ː", "\u{301}", "\u{304}")
  for pair in spellings.words() {
    (spelling, some(letter)) = pair.cut('=') else panic("a pair has two sides")
    expect classes_of(unicode.nfc("{spelling}{mark}")) == classes_of(letter)
  }
}

test "the chart's marks for voicing set a consonant's voicing, and change nothing else" {
  (mark, voicing) =
    each(("\u{325}", Class.voiceless), ("\u{30a}", Class.voiceless), ("\u{32c}", Class.voiced))
  letters = charted_classes().keys().map(letter => "{letter}")
  for plain in letters + spellings.words().map(pair => "{pair.cut('=').0}") {
    expected =
      classes_of(plain).map(class => if class is :voiced | :voiceless { voicing } else { class })
    first = unicode.first_graphemes(plain, 1)
    for written in ["{plain}{mark}", "{first}{mark}{plain.trim_prefix(first)}ː"] {
      sound = unicode.nfc(written)
      expect classes_of(sound) == expected
      expect Class.all.all(class => class.has(sound) == expected.has(class))
    }
  }
}

test "each class is called by its usual name" {
  expect Class.all.map(class => "{class.name}: {class.phrase}") == [
    "vowel: a vowel",
    "consonant: a consonant",
    "front: a front vowel",
    "back: a back vowel",
    "high: a high vowel",
    "mid: a mid vowel",
    "low: a low vowel",
    "rounded: a rounded vowel",
    "front_or_j: a front vowel or j",
    "nasal: a nasal",
    "liquid: a liquid",
    "glide: a glide",
    "stop: a stop",
    "fricative: a fricative",
    "voiceless: a voiceless consonant",
    "voiced: a voiced consonant",
    "labial: a labial",
    "coronal: a dental or alveolar",
    "palatal: a palatal",
    "velar: a velar or uvular",
  ]
}
