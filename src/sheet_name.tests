// These tests run the real main, and see which name the sheet is given.
import io
import server/scenarios { read_file, write_file }
import ./helpers { stops }
import ./main { press, quit_after, start, with_no_list, with_stops, words }
import ./sheet_file { sheet_lines }

test "a second attempt at a family writes the family's sheet" with scenarios {
  with_no_list(() => {
    quit_after(start("--invent 3", "water"), "Aq")
    quit_after(start("--invent 3", "water"), "Awq")
    press(start("family-3-2.work.tsv", "water"), "*1w", "Wrote family-3.txt.")
    expect sheet_lines("family-3.txt")[0].starts_with("*i is ")
    expect read_file("family-3-2.txt") is none
  })
}

test "a second attempt at a list doesn't replace another list's sheet" with scenarios {
  with_stops(() => {
    write_file("stops-2.csv", words)
    quit_after(start("stops-2.csv", "fish"), "wq")
    other = read_file("stops-2.txt")
    for _ in 0..2 { quit_after(start("stops.csv", "four"), "*1q") }
    press(start("stops-2.work.tsv", "four"), "w", "Wrote stops.txt.")
    expect read_file("stops-2.txt") == other
  })
}

test "a list's own name may end in a number, and outlasts renaming the work" with scenarios {
  with_no_list(() => {
    write_file("stops-2.csv", stops)
    quit_after(start("stops-2.csv", "four"), "*1q")
    program = start("stops-2.work.tsv", "four")
    press(program, "w", "Wrote stops-2.txt.")
    quit_after(program, "q")
    io.rename("stops-2.work.tsv", "mine.work.tsv")
    press(start("mine.work.tsv", "four"), "w", "Wrote stops-2.txt.")
  })
}

// How saved work comes by another name or folder between two runs.
type Journey = renamed(u8) | moved | displaced

const odd_names = [
  "stops", "stops-2", "family-7", "a.b", "x.work.y", " ñ, 100% \"ə\" ", "two\nlines",
]

test "the sheet is named after what the work began from, wherever the work has been" (
  origin: u8?,
  journeys: List<Journey>,
) with scenarios {
  set_time_limit(120s)
  with_no_list(() => {
    name: Text = if origin is some(choice) {
      odd_names[choice % odd_names.size]
    } else {
      "family-3"
    }

    io.make_folders("stick")

    // A list goes by its own name, even if it was copied from an invented family.
    write_file("stick/{name}.csv", "# Invented family 7\n{stops}")
    first = start(if origin is none { "--invent 3" } else { "'stick/{name}.csv'" }, "times seen")
    quit_after(first, "bq")
    io.rename("./{name}.work.tsv", "first.work.tsv")

    var file = "first.work.tsv"
    for index, journey in journeys.first_items(3) {
      saved = read_file(file) else panic("it was saved")
      file = match journey {
        :renamed(choice) => "{odd_names[choice % odd_names.size]}.work.tsv"
        :moved => "stick/copy{index}.tsv"
        :displaced => "taken{index}.work.tsv"
      }

      write_file(file, saved)
      program = start("'{file}'", "times seen")
      if journey is :displaced {
        write_file(file, "Someone else's file")
        file = "taken{index}-2.work.tsv"
      }

      quit_after(program, "bwq")
      expect io.list_names(".").filter(each => each.ends_with(".txt")) == ["{name}.txt"]
      expect not io.list_names("stick").any(each => each.ends_with(".txt"))
      io.remove("./{name}.txt")
    }
  })
}

test "older saved work opens, and keeps the name that it went by once it's saved again"
    with scenarios {
  (comment, sheet_name) = each(("", "stops-2.txt"), ("# Invented family 3\n", "family-3.txt"))
  with_no_list(() => {
    heading = "# Work saved by sisters, which rewrites this file as you go on.\n"
    older = "{heading}{comment}meaning\tA\tB\none\tp a\tf a\n"
    write_file("stops-2.work.tsv", older)
    quit_after(start("stops-2.work.tsv", "one"), "wq")
    expect read_file(sheet_name) is not none and read_file("stops-2.work.tsv") == older

    quit_after(start("stops-2.work.tsv", "one"), "*1q")
    io.rename("stops-2.work.tsv", "mine.work.tsv")
    press(start("mine.work.tsv", "one"), "w", "Wrote {sheet_name}.")
  })
}
