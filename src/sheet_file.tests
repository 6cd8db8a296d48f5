// These tests run the real main, and see when w writes the sheet and what it replaces.
import file_details
import io
import server/scenarios { becomes_true, main_host, read_file, read_file_bytes, write_file }
import ./helpers { changed_study, stops }
import ./main {
  has_text, press, press_and_wait, quit_after, screen, start, with_no_list, with_stops,
}
import ./saved_work
import ./sheet

pub fn sheet_lines(name: Str) -> List<Text> {
  written = read_file(name) else panic("it wasn't written")
  expect sheet.is_unedited(written)
  sheet.squeezed(written)
}

test "w writes the sheet, and only w replaces it" with scenarios {
  with_stops(() => {
    // The simulated machine comes with the folder data.
    expect io.list_names(".") == ["data", "stops.csv"]
    program = start("stops.csv", "four")
    press(program, "*1]]]*1w", "Wrote stops.txt.")
    first = sheet_lines("stops.txt")
    expect first == [
      "*p is unexplained: 2 patterns, 4 examples",
      "✓ A: *p > p",
      "✗ B: *p > f or p, and no condition was found to separate them",
      "Exceptions to f:",
      "pa ‘four’ #_a has p, not f",
      "0 of 4 rows reconstructed, with 1 exception",
      "Meaning Ancestor A B",
      "one *p? pa fa",
      "~ two *p? pi fi",
      "~ three *p? pu fu",
      "✗ four *p? pa pa",
      "*p in B: pa ‘four’ #_a has p, not f",
    ]

    press(program, "jb", "loan")
    expect becomes_true(5s, () => has_text("stops.work.tsv", "[loan]"))
    expect sheet_lines("stops.txt") == first

    press(program, "4w", "Wrote stops.txt.")
    second = sheet_lines("stops.txt")
    expect second[0] == "*p is regular: 1 pattern, 4 examples"
    expect second.has("✓ B: *p > f") and second.has("Set aside:")
    expect second.has("0 of 4 rows reconstructed, with 0 exceptions, and 1 set aside")
    expect second.count(line => line == "B: (pa) ‘four’ loan") == 2
    expect not has_text("stops.txt", "has p, not f")

    quit_after(program, "uq")
    expect sheet_lines("stops.txt") == second
    expect io.list_names(".") == ["data", "stops.csv", "stops.txt", "stops.work.tsv"]
  })
}

test "w works on each screen, and is no change to the work" with scenarios {
  key = each("", "2", "3", "4", "2\t")
  with_stops(() => {
    program = start("stops.csv", "four")
    press(program, "{key}w", "Wrote stops.txt.")
    lines = sheet_lines("stops.txt")
    expect lines[0] == "0 of 4 rows reconstructed, with 0 exceptions"
    expect lines.size == 6 and lines.count(line => line.contains(" *?? ")) == 4
    press(program, "u", "There's nothing to undo.")
    quit_after(program, "q")
    expect io.list_names(".") == ["data", "stops.csv", "stops.txt"]
  })
}

test "the sheet has the keys before w and none after, and redo outlasts it" with scenarios {
  with_stops(() => {
    quit_after(start("stops.csv", "four"), "*1*2uwrq")
    expect sheet_lines("stops.txt")[0] == "*p is regular: 1 pattern, 3 examples"
    expect has_text("stops.work.tsv", "*f\tp\tf")
  })
}

test "an invented family's sheet has no solution" with scenarios {
  with_no_list(() => {
    program = start("--invent 3", "water")
    press(program, "S", "borrowed")
    program.type_text("\x1b")
    expect becomes_true(5s, () => not screen(program).contains("borrowed"))
    press(program, "w", "Wrote family-3.txt.")
    expect sheet_lines("family-3.txt").size == 2 + 48
    expect not has_text("family-3.txt", "borrowed") and not has_text("family-3.txt", ">")
  })
}

test "w can still be typed as an ancestor, and saved work gives its list's sheet" with scenarios {
  with_stops(() => {
    quit_after(start("stops.csv", "four"), "*w\r?w?q")
    expect has_text("stops.work.tsv", "*w\tp\tf") and read_file("stops.txt") is none
    press(start("stops.work.tsv", "four"), "w", "Wrote stops.txt.")
    expect sheet_lines("stops.txt")[0] == "*w is regular: 1 pattern, 3 examples"
  })
}

test "a later run replaces the sheet, in the current folder wherever the list is" with scenarios {
  with_no_list(() => {
    io.make_folders("stick")
    write_file("stick/stops.csv", stops)
    quit_after(start("stick/stops.csv", "four"), each("wq", "*1wq"))
    quit_after(start("stick/stops.csv", "four"), "*2wq")
    expect sheet_lines("stops.txt")[0] == "*f is regular: 1 pattern, 3 examples"
    expect io.list_names("stick") == ["stops.csv"]
  })
}

test "two runs that write the sheet at once leave one whole sheet" with scenarios {
  with_stops(() => {
    programs = [start("stops.csv", "four"), start("stops.csv", "four")]
    for index, program in programs { program.type_text("*{index + 1}w") }
    for program in programs { press(program, "", "Wrote stops.txt.") }
    lines = sheet_lines("stops.txt")
    ancestor = lines[0].cut(' ').0
    expect ancestor is "*p" | "*f" and lines.size == 9
    expect lines.count(line => line.contains(" {ancestor}? ")) == 3
  })
}

test "a word list that has the sheet's name is left alone, and so are notes" with scenarios {
  (opened, contents, message) = each(
    ("stops.txt", stops, "Can't write stops.txt: it's the file that you opened."),
    ("stops.csv", stops, "Can't write stops.txt: a file of that name isn't a sheet."),
    ("stops.csv", "Ask about four.\n", "Can't write stops.txt: a file of that name isn't a sheet."),
  )

  with_stops(() => {
    write_file("stops.txt", contents)
    program = start(opened, "four")
    press(program, "*1w", message)
    expect read_file("stops.txt") == contents
    io.rename("stops.txt", "mine.txt")
    press(program, "w", "Wrote stops.txt.")
    expect sheet_lines("stops.txt")[0] == "*p is regular: 1 pattern, 3 examples"
  })
}

test "a sheet that was opened as a word list is left alone" with scenarios {
  with_stops(() => {
    quit_after(start("stops.csv", "four"), "bwq")
    before = read_file("stops.txt")
    press(start("stops.txt", "four"), "w", "it's the file that you opened")
    expect read_file("stops.txt") == before
  })
}

test "a folder that has the sheet's name is left alone" with scenarios {
  with_stops(() => {
    io.make_folders("stops.txt")
    program = start("stops.csv", "four")
    press(program, "w", "Can't write ./stops.txt: it's a folder")
    quit_after(program, "q")
    expect io.list_names("stops.txt").is_empty()
  })
}

const edited_message = "Can't write stops.txt: it has been edited"

test "a sheet that has been edited is left alone until it's renamed" with scenarios {
  is_added_to = each(true, false)
  with_stops(() => {
    program = start("stops.csv", "four")
    press(program, "*1w", "Wrote stops.txt.")
    written = read_file("stops.txt") else panic("it wasn't written")
    mine = if is_added_to {
      written + "My answer to question 2\n"
    } else {
      written.replace("fu", "fo")
    }

    write_file("stops.txt", mine)
    press_and_wait(program, "]]]*1w")
    expect read_file("stops.txt") == mine
    expect screen(program).contains(edited_message) and screen(program).contains("Rename")
    quit_after(program, "q")

    later = start("stops.work.tsv", "four")
    press(later, "w", edited_message)
    expect read_file("stops.txt") == mine
    io.rename("stops.txt", "mine.txt")
    press(later, "w", "Wrote stops.txt.")
    expect sheet_lines("stops.txt")[0] == "*p is unexplained: 2 patterns, 4 examples"
    quit_after(later, "q")

    first = read_file("stops.txt")
    press(start("stops.work.tsv", "four"), "w", "Wrote stops.txt.")
    expect read_file("stops.txt") == first and read_file("mine.txt") == mine
  })
}

test "a sheet from before there were checksums is left alone" with scenarios {
  with_stops(() => {
    program = start("stops.csv", "four")
    press(program, "w", "Wrote stops.txt.")
    older = "{(read_file("stops.txt") else panic("it wasn't written")).cut_text("Checksum").0}"
    write_file("stops.txt", older)
    press(program, "w", "or is from an older version. Rename")
    expect read_file("stops.txt") == older
  })
}

// What an editor may do to a sheet, at some byte or line of it.
type Damage =
  | nothing
  | insert(u8)
  | overwrite(u8)
  | delete
  | cut
  | drop_line
  | swap_lines
  | crlf
  | mark
  | double

fn damaged(written: Text, damage: Damage, position: u16) -> List<u8> {
  var bytes = copy written.bytes, lines = written.lines()
  (at, line) = (position % bytes.size, position % lines.size)
  match damage {
    :nothing => {}
    :insert(byte) => bytes.insert(bytes.size - position % (bytes.size + 1), byte)
    :overwrite(byte) => bytes[at] = byte
    :delete => _ = bytes.remove(bytes.size - 1 - at)
    :cut => bytes.truncate(at)
    :drop_line => {
      _ = lines.remove(lines.size - 1 - line)
      return concat([lines.join("\n"), "\n"])
    }
    :swap_lines => {
      lines.swap(line, (line + 1) % lines.size)
      return concat([lines.join("\n"), "\n"])
    }
    :crlf => return written.replace("\n", "\r\n").into_bytes()
    :mark => return concat(["\u{feff}", written])
    :double => return concat([written, written])
  }

  bytes
}

test "w replaces the sheet of any run or list just if it's exactly as it was written" (
  seed: u32,
  damages: List<(Damage, u16)>,
) with scenarios {
  set_time_limit(120s)
  with_stops(() => {
    // Without its first line, saved work is a word list.
    io.make_folders("other")
    write_file("other/stops.tsv", saved_work.write(changed_study(seed)).cut('\n').1 else "")
    quit_after(start("other/stops.tsv", "m0"), "wq")
    written = read_file("stops.txt") else panic("it wasn't written")
    program = start("stops.csv", "four")
    press(program, "w", "Wrote stops.txt.")
    fresh = read_file_bytes("stops.txt")
    expect sheet_lines("stops.txt")[0] == "0 of 4 rows reconstructed, with 0 exceptions"

    for (damage, position) in damages.first_items(8) {
      left = damaged(written, damage, position)
      write_file("stops.txt", left)
      press_and_wait(program, "w")
      if left == written.bytes {
        expect read_file_bytes("stops.txt") == fresh
      } else {
        expect read_file_bytes("stops.txt") == left
        expect screen(program).contains("Can't write stops.txt: ")
      }
    }
  })
}

test "if the sheet can't be written, the message says why and work goes on" with scenarios {
  (is_full, reason) = each((true, "the disk is full"), (false, "access is denied"))
  with_stops(() => {
    program = start("stops.csv", "four")
    press(program, "w", "Wrote stops.txt.")
    before = read_file("stops.txt")
    if is_full {
      main_host().edit_disk(disk => { disk.free_bytes = 0 })
    } else {
      file_details.chmod("stops.txt", 0o444)
    }

    press(program, "*1w", "Can't write ")
    expect screen(program).contains(reason) and read_file("stops.txt") == before

    main_host().edit_disk(disk => { disk.free_bytes = 1_000_000 })
    file_details.chmod("stops.txt", 0o644)
    press(program, "*2w", "Wrote stops.txt.")
    expect sheet_lines("stops.txt")[0] == "*f is regular: 1 pattern, 3 examples"
  })
}

test "a failure while the sheet is written leaves the old sheet or the new" with scenarios {
  with_stops(() => {
    quit_after(start("stops.csv", "four"), "*1wq")
    fresh = read_file("stops.txt")
    quit_after(start("stops.csv", "four"), "wq")
    stale = read_file("stops.txt")
    program = start("stops.work.tsv", "four")
    simulate(() => {
      program.type_text("wq")
      _ = program.wait_for_exit(10s)
    })

    after = read_file("stops.txt")
    expect stale != fresh and (after == fresh or after == stale)
    expect after == fresh or not program.terminal_output().contains("Wrote")
  })
}
