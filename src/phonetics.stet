// The natural classes of sounds, by their symbols in the International Phonetic Alphabet.
import unicode

// Where two classes would explain the same thing, the earlier is preferred. An affricate is listed
// by its ligature.
pub table Class | phrase: Str             | letters: Str {
  vowel         | "a vowel"               | "aeiouyæøœɐɑɒɔəɘɛɜɞɤɨɪɯɵɶʉʊʌʏɚɝ"
  consonant     | "a consonant"           | "pbtdʈɖcɟkgqɢʔɓɗʦʣʧʤɸβfvθðszʃʒʂʐɕʑçʝxɣχʁħʕhɦɬɮmɱnɳɲŋɴlɫɭʎrɾɽɹɻʀjwɥɰʋʄɠʛʡʘǀǁǃǂʍɧʜʢʙⱱɺʟ"
  front         | "a front vowel"         | "ieyæøœɛɪʏɶ"
  back          | "a back vowel"          | "uoɔɑɒɤɯʊʌ"
  high          | "a high vowel"          | "iyɨʉɯuɪʏʊ"
  mid           | "a mid vowel"           | "eøɘɵɤoəɛœɜɞʌɔɚɝ"
  low           | "a low vowel"           | "aæɐɑɒɶ"
  rounded       | "a rounded vowel"       | "uoyøœɔɒɵɶʉʊʏɞ"
  front_or_j    | "a front vowel or j"    | "ieyæøœɛɪʏɶj"
  nasal         | "a nasal"               | "mɱnɳɲŋɴ"
  liquid        | "a liquid"              | "lɫɭʎrɾɽɹɻʀʙⱱɺʟ"
  glide         | "a glide"               | "jwɥɰʋ"
  stop          | "a stop"                | "pbtdʈɖcɟkgqɢʔɓɗʦʣʧʤʄɠʛʡʘǀǁǃǂ"
  fricative     | "a fricative"           | "ɸβfvθðszʃʒʂʐɕʑçʝxɣχʁħʕhɦɬɮʍɧʜʢ"
  voiceless     | "a voiceless consonant" | "ptʈckqʔʦʧɸfθsʃʂɕçxχħhɬʡʘǀǁǃǂʍɧʜ"
  voiced        | "a voiced consonant"    | "bdɖɟgɢɓɗʣʤβvðzʒʐʑʝɣʁʕɦɮmɱnɳɲŋɴlɫɭʎrɾɽɹɻʀjwɥɰʋʄɠʛʢʙⱱɺʟ"
  labial        | "a labial"              | "pbɓɸβfvmɱwɥʋʘʍʙⱱ"
  coronal       | "a dental or alveolar"  | "tdɗʦʣθðszɬɮnlɫrɾɹǀǁǃɺ"
  palatal       | "a palatal"             | "cɟʧʤʃʒɕʑçʝɲʎjɥʄǂɧ"
  velar         | "a velar or uvular"     | "kgqɢxɣχʁŋɴʀɰɠʛʟ"
}

// Spellings whose first letter would put them in the wrong class.
const respellings: List<(Text, Char)> = [
  ("tʃ", 'ʧ'),
  ("dʒ", 'ʤ'),
  ("ts", 'ʦ'),
  ("dz", 'ʣ'),
  ("č", 'ʧ'),
  ("š", 'ʃ'),
  ("ž", 'ʒ'),
  ("ch", 'ʧ'),
  ("sh", 'ʃ'),
  ("th", 'θ'),
  ("ng", 'ŋ'),
  ("ñ", 'ɲ'),
  ("ç", 'ç'),
  ("þ", 'θ'),
  ("ü", 'y'),
  ("ö", 'ø'),
  ("ä", 'æ'),
  ("ı", 'ɯ'),
  ("ɡ", 'g'),
  ("ʻ", 'ʔ'),
  ("'", 'ʔ'),
]

// Accents are taken apart, so that ǖ is still found to begin with ü.
const decomposed_respellings =
  respellings.map(((spelling, letter)) => (unicode.nfd(spelling), letter))

// A ring below or above a letter makes it voiceless, and a wedge below makes it voiced.
table marked_voicing(mark: Char) -> Class? {
  '\u{325}' or '\u{30a}' => :voiceless
  '\u{32c}'              => :voiced
  else                   => none
}

// What decides a sound's classes, whatever its length, accent or other marks.
data Base { letter: Char, voicing: Class? = none }

fn Base.of(sound: Str) -> Base? {
  if sound.size == 1 and sound[0].is_letter() { return Base { letter: Char(sound[0]) } }
  var bare = "", voicing: Class? = none
  for char in unicode.nfd(sound).chars {
    if marked_voicing(char) is some(marked) {
      voicing = marked
    } else if char is not '\u{361}' | '\u{35c}' {
      bare.push_char(char)
    }
  }

  for (spelling, letter) in decomposed_respellings {
    if bare.starts_with(spelling) { return Base { letter, voicing } }
  }

  Base { letter: try bare.chars.first(), voicing }
}

fn Base.is_in(self, class: Class) -> Bool {
  letter = "{@letter}"
  if class is :voiced | :voiceless and @voicing is some(marked) {
    return class == marked and Class.consonant.letters.contains(letter)
  }

  class.letters.contains(letter)
}

// A symbol that isn't known is in no class.
pub fn classes_of(sound: Str) -> List<Class> {
  base = Base.of(sound) else return []
  Class.all.filter(class => base.is_in(class))
}

pub fn Class.has(self, sound: Str) -> Bool { Base.of(sound) is some(base) and base.is_in(self) }

// Whether it's in no class, though it may stand for a sound that's in one. Tone letters and digits
// are known to be neither vowels nor consonants.
pub fn is_unclassed(sound: Str) -> Bool {
  not Class.vowel.has(sound)
    and not Class.consonant.has(sound)
    and not sound.chars.all(char => is_tone_letter(char) or is_digit(char))
}

fn is_tone_letter(char: Char) -> Bool { char is '˥'..='˫' | '\u{a700}'..='\u{a71f}' }

// Raised and lowered digits count too.
fn is_digit(char: Char) -> Bool {
  unicode.nfkd("{char}").chars.all(plain => unicode.is_digit(plain))
}
