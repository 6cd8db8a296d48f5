// Opens word lists, and saves the student's work and sheet without overwriting anything else.
import io
import ./file_format { Format }
import ./invent { FamilyNumber }
import ./saved_work
import ./sheet
import ./study { Study }

// A file of saved work, with the text and the work that it held when this run opened it or last
// wrote it.
type OwnFile { path: Path, contents: Frozen<Text>, work: Study }
  // A word list is never taken for one.
  claim Format.of(@contents.value) is :saved_work

// Where work is saved. `stem` is what any new file of work is named after, and `source` is the file
// that was opened.
pub type WorkFile { stem: Text, source: Path? = none, owned: OwnFile? = none }

pub data Opened { study: Study, file: WorkFile }

pub fn open(path: Path) -> Opened {
  text = io.read_text(path)
  name = path.display().split('/').last() else panic("splitting gives at least one part")
  stem = name.cut_last('.').0.trim_suffix(".work")
  study = file_format.read(text, stem)
  owned = if Format.of(text) is :saved_work {
    OwnFile { path, contents: Frozen.of(text), work: study }
  } else {
    none
  }

  Opened { study, file: WorkFile { stem, source: path, owned } }
}

pub fn open_invented(number: FamilyNumber) -> Opened {
  study = invent.family(number).puzzle()
  Opened { file: WorkFile { stem: study.name }, study }
}

// The file that holds the work, if there is one yet.
pub fn WorkFile.name(self) -> Text? { @owned.map(owned => owned.path.display()) }

// The name of a file of earlier work on the same list, which this run won't carry on.
pub fn WorkFile.earlier_work(self) -> Text? {
  name = new_name(@stem, 1)
  if @owned is none and io.exists("./{name}") { name } else { none }
}

fn new_name(stem: Str, attempt: Int) -> Text {
  if attempt == 1 { "{stem}.work.tsv" } else { "{stem}-{attempt}.work.tsv" }
}

// Nothing is written if the file already holds the work. Otherwise, if someone else has changed the
// file, or it can't be written, the work goes to a new one.
pub fn WorkFile.save(edit self, study: Study) {
  // Whatever has become of its own file, the work isn't left unsaved while a new one could be made.
  claim if fails { create called }

  // The work is only taken to be saved if it has just been found in the file, or written.
  claim if succeeds {
    OwnFile.holds(_, study) returned true
      or replace_own(_, saved_work.write(study)) returned true
      or create(_, saved_work.write(study)) returned _
  }

  if @owned is some(owned) and owned.holds(study) { return }
  text = saved_work.write(study)
  path = if @owned is some(owned) and replace_own(owned, text) {
    owned.path
  } else {
    create(@stem, text)
  }

  @owned = OwnFile { path, contents: Frozen.of(text), work: study }
}

// Whether the file would open with just this work, whoever wrote it and however it's laid out.
fn OwnFile.holds(self, study: Study) -> Bool {
  claim never uses files except [files.read]

  {
    // Reading a pipe could wait forever.
    if io.stat(@path)?.kind != :file { return false }
    found = io.read_text(@path)
    if found == @contents.value {
      @work == study
    } else {
      file_format.read(found, study.name) == study
    }
  } catch _ {
    false
  }
}

data ChangedByOthers {}

// How long to wait while another run is saving under the same name.
const max_wait = 2s

fn replace_own(owned: OwnFile, text: Str) -> Bool {
  claim never uses files except [io.update]
  claim before io.update(path, _, _, _) { path == owned.path }
  claim if result { io.update returned _ }

  io.update(owned.path, wait: max_wait, f: found => {
    // The file is replaced only if it still holds just what this run last saw there.
    claim if succeeds and found is some(bytes) { bytes == owned.contents.value.bytes }
    claim if succeeds { result == text.bytes }

    if found is some(bytes) and bytes != owned.contents.value.bytes { fail ChangedByOthers {} }
    copy text.bytes
  }) catch _ {
    return false
  }

  true
}

// Saves under the first name that's free, in the working folder.
fn create(stem: Str, text: Str) -> Path {
  claim io.save_new called
  claim if succeeds {
    last io.save_new(_, saved, _) returned _ and saved == text.bytes
  }

  var attempt = 0
  loop {
    attempt += 1
    path: Path = "./{new_name(stem, attempt)}"
    io.save_new(path, text, wait: max_wait) catch io.Error { reason: :exists, .. } { continue }
    return path
  }
}

// Why a file that has the sheet's name is left alone.
pub table NameTaken | message: Str {
  by_source         | "it's the file that you opened. Rename that, and press w again."
  by_edited         | "it has been edited, or is from an older version. Rename it, and press w again."
  by_other          | "a file of that name isn't a sheet. Rename that, and press w again."
}

// This replaces an unedited sheet, whichever run wrote it, but no other file.
pub fn WorkFile.save_sheet(self, name: Str, text: Str) {
  claim never uses files except [files.read, io.update]
  claim if succeeds { io.update returned _ }

  path: Path = "./{name}"
  if @source is some(source) and io.is_same_file(source, path) { fail NameTaken.by_source }
  io.update(path, wait: max_wait, f: found => {
    claim if succeeds and found is some(bytes) { sheet.is_unedited(bytes) }
    claim if succeeds { result == text.bytes }

    if found is some(bytes) and not sheet.is_unedited(bytes) {
      fail if sheet.looks_like_sheet(bytes.utf8_lossy()) {
        NameTaken.by_edited
      } else {
        NameTaken.by_other
      }
    }

    copy text.bytes
  })
}
