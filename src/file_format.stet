// Tells saved work from a word list, and reads either. Nothing else decides which a text is.
import ./saved_work { work_heading }
import ./study { Study }
import ./word_list
import ./word_table { byte_order_mark }

pub type Format =
  | word_list
  | saved_work
  // Saved work with a byte-order mark, which an editor may add but this program never writes. It's
  // read as saved work, but it's left as it is, as a word list would be.
  | marked_work

pub fn Format.of(text: Str) -> Format {
  claim (result is :saved_work) == text.starts_with(work_heading)

  if text.starts_with(work_heading) { return :saved_work }
  if text.trim_prefix(byte_order_mark).starts_with(work_heading) {
    :marked_work
  } else {
    :word_list
  }
}

// `own_name` is what the file is called, without its extension.
pub fn read(text: Str, own_name: Str = "") -> Study {
  match Format.of(text) {
    :word_list => word_list.read(text, own_name)
    :saved_work | :marked_work => saved_work.read(text, own_name)
  }
}
