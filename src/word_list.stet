// Reads a student's word list: a CSV or TSV file with a column of meanings, and a column for each
// language.
import ./spelling
import ./study { Study }
import ./word { Word }
import ./word_table { BadEntry, WordTable, not_a_sound, one_word_advice }

// `name` is what the file is called, without its extension.
pub fn read(text: Str, name: Str = "") -> Study { WordTable.split(text).study(name, read_entry) }

fn read_entry(entry: Str) -> Word? {
  found = spelling.read_word(entry) catch bad { fail not_a_sound(entry, bad) }
  if found is some(word) and word.sounds().any(sound => spelling.is_like_word(sound)) {
    fail BadEntry { problem: "'{entry}' looks like several words. {one_word_advice}" }
  }

  found
}
