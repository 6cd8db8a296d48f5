expect classes_of("i") == [:vowel, :front, :high, :front_or_j]
expect classes_of(each("a", "aː", "ã", "á")) == [:vowel, :low]
expect classes_of(each("tʃ", "t͡ʃ", "č", "tʃʰ")) == [:consonant, :stop, :voiceless, :palatal]
expect Class.front.has("ü") and not Class.back.has("ü")
expect classes_of(each("", "7", "ж", "H")).is_empty()

test "each letter has one height, or else one manner and one voicing" {
  for letter in each(Class.all).letters.chars {
    classes = classes_of("{letter}")
    expect classes.count(class => class is :vowel | :consonant) == 1
    expect classes.count(class => class is :high | :mid | :low | :voiced | :voiceless) == 1
    expect classes.count(class => class is :vowel | :nasal | :liquid | :glide | :stop | :fricative)
      == 1
  }
}
