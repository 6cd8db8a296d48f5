// The natural classes of sounds, by their symbols in the International Phonetic Alphabet.
import unicode

// Where two classes would explain the same thing, the earlier is preferred. An affricate is listed
// by its ligature.
pub table Class | phrase: Str             | letters: Str {
  vowel         | "a vowel"               | "aeiouyæøœɐɑɒɔəɘɛɜɞɤɨɪɯɵɶʉʊʌʏɚɝ"
  consonant     | "a consonant"           | "pbtdʈɖcɟkgqɢʔɓɗʦʣʧʤɸβfvθðszʃʒʂʐɕʑçʝxɣχʁħʕhɦɬɮmɱnɳɲŋɴlɫɭʎrɾɽɹɻʀjwɥɰʋʄɠʛʡʘǀǁǃǂʍɧʜʢʙⱱɺʟ"
  front         | "a front vowel"         | "ieyæøœɛɪʏɶ"
  back          | "a back vowel"          | "uoɔɑɒɤɯʊʌ"
  high          | "a high vowel"          | "iyɨʉɯuɪʏʊ"
  mid           | "a mid vowel"           | "eøɘɵɤoəɛœɜɞʌɔɚɝ"
  low           | "a low vowel"           | "aæɐɑɒɶ"
  rounded       | "a rounded vowel"       | "uoyøœɔɒɵɶʉʊʏɞ"
  front_or_j    | "a front vowel or j"    | "ieyæøœɛɪʏɶj"
  nasal         | "a nasal"               | "mɱnɳɲŋɴ"
  liquid        | "a liquid"              | "lɫɭʎrɾɽɹɻʀʙⱱɺʟ"
  glide         | "a glide"               | "jwɥɰʋ"
  stop          | "a stop"                | "pbtdʈɖcɟkgqɢʔɓɗʦʣʧʤʄɠʛʡʘǀǁǃǂ"
  fricative     | "a fricative"           | "ɸβfvθðszʃʒʂʐɕʑçʝxɣχʁħʕhɦɬɮʍɧʜʢ"
  voiceless     | "a voiceless consonant" | "ptʈckqʔʦʧɸfθsʃʂɕçxχħhɬʡʘǀǁǃǂʍɧʜ"
  voiced        | "a voiced consonant"    | "bdɖɟgɢɓɗʣʤβvðzʒʐʑʝɣʁʕɦɮmɱnɳɲŋɴlɫɭʎrɾɽɹɻʀjwɥɰʋʄɠʛʢʙⱱɺʟ"
  labial        | "a labial"              | "pbɓɸβfvmɱwɥʋʘʍʙⱱ"
  coronal       | "a dental or alveolar"  | "tdɗʦʣθðszɬɮnlɫrɾɹǀǁǃɺ"
  palatal       | "a palatal"             | "cɟʧʤʃʒɕʑçʝɲʎjɥʄǂɧ"
  velar         | "a velar or uvular"     | "kgqɢxɣχʁŋɴʀɰɠʛʟ"
}

// Spellings whose first letter would put them in the wrong class.
const respellings: List<(Text, Char)> = [
  ("tʃ", 'ʧ'),
  ("dʒ", 'ʤ'),
  ("ts", 'ʦ'),
  ("dz", 'ʣ'),
  ("č", 'ʧ'),
  ("š", 'ʃ'),
  ("ž", 'ʒ'),
  ("ch", 'ʧ'),
  ("sh", 'ʃ'),
  ("th", 'θ'),
  ("ng", 'ŋ'),
  ("ñ", 'ɲ'),
  ("ç", 'ç'),
  ("þ", 'θ'),
  ("ü", 'y'),
  ("ö", 'ø'),
  ("ä", 'æ'),
  ("ı", 'ɯ'),
  ("ɡ", 'g'),
  ("ʻ", 'ʔ'),
  ("'", 'ʔ'),
]

// Accents are taken apart, so that ǖ is still found to begin with ü.
const decomposed_respellings =
  respellings.map(((spelling, letter)) => (unicode.nfd(spelling), letter))

// The letter that decides a sound's classes, whatever its length, accent or other marks.
fn base_letter(sound: Str) -> Char? {
  if sound.size == 1 and sound[0].is_letter() { return Char(sound[0]) }
  untied = unicode.nfd(sound.replace("\u{361}", "").replace("\u{35c}", ""))
  for (spelling, letter) in decomposed_respellings {
    if untied.starts_with(spelling) { return letter }
  }

  untied.chars.first()
}

// A symbol that isn't known is in no class.
pub fn classes_of(sound: Str) -> List<Class> {
  letter = "{base_letter(sound) else return []}"
  Class.all.filter(class => class.letters.contains(letter))
}

pub fn Class.has(self, sound: Str) -> Bool {
  base_letter(sound) is some(letter) and @letters.contains("{letter}")
}
