# Reviews

## 2027-01-09, at a9dc3e0
I read the code and its claims, and typed into the built program on a pseudo-terminal. I tried:
- 1,200 drawn lists with odd sounds, names and meanings. Each that opened got 250 drawn keys, in a terminal from 1 by 1 to 200 by 60. None panicked, and the saved work always reopened to give the same sheet. A CSV file with a tab inside a language's quoted name is refused, with a misleading message.
- A sheet's name taken by a folder, a pipe, a link, the list, an empty file, and a sheet that was cut short or edited. Odd and overlong file names.
- Two runs on one file, saved work that's replaced, deleted or cut short, four signals, a closed terminal and pipes. Keys, clicks and pastes that shouldn't get past a dialog.
- Separators, quotes, comments, placeholders and repeated rows. Lists of up to 10,000 rows by 20 languages, and 200 by 100.

Below, stops.csv has the header `meaning,A,B` and the rows `one,pa,fa`, `two,pi,fi`, `three,pu,fu` and `four,pa,pa`.

### Bugs, worst first
1. **Quitting loses the work if its file has been deleted or replaced since the last change, and says that it's saved.**
   - Input: open stops.csv, press `*1` and wait two seconds. Press `]]]*1jb` and wait again. From another shell, delete stops.work.tsv, or put back a copy from after the first `*1`, as a syncing folder might. Press `q`.
   - Right: the work is still on the screen, so it should be on disk afterwards. NOTES.md says that work is saved "at the end", that it takes the next free name if its file "has changed meanwhile", and that it "comes back as I left it" (rule 6).
   - Seen: exit code 0, and "Your work is in ./stops.work.tsv. Open that file to carry on." After the deletion there's no such file, and all the work is gone. After the replacement the file lacks the second ancestor and the loan, and no other file has them. After a replacement, one more change before `q` does get the work saved in a new file.
2. **An invented family's sheet can take another name, which leaves a stale one to hand in.**
   - Input: run `--invent 3`, and press `Aq`. Run it again, and press `Awq`. Open family-3-2.work.tsv, as the program says to, and press `*1w`.
   - Right: "Wrote family-3.txt." The ticket says that invented family 3 gives family-3.txt, and that writing again replaces it, so that no stale copy is handed in. README.md gives that name too. NOTES.md leaves this open for lists because saved work doesn't record its list, but this file does say "# Invented family 3".
   - Seen: "Wrote family-3-2.txt." family-3.txt stays as it was, with no report on \*i.
3. **Some brackets are read as sounds, and a sister is then said to have lost them.** This is a small one, since they can be seen in the grid.
   - Input: a list with `meaning,A,B`, `one,⟨pa⟩,pa` and `two,⟨pi⟩,pi`, in the brackets that linguists put around a spelling. Press `A*1w`.
   - Right: line 2 is refused, as it is with `(pa)`. README.md says "Brackets are refused", and NOTES.md that all are in a word list, though its list of refused signs has only `( ) [ ]`.
   - Seen: it opens, and the sheet has "✓ B: \*⟨ > ∅". `<pu>`, `{pu}` and full-width `（pa）` are taken too.

### For the owner to decide
I saw each of these. They follow the notes, or could fairly be wanted, but could hurt a student.
- **`w` destroys whatever was added below a sheet.** With a discussion typed at the end of stops.txt, `w` says just "Wrote stops.txt.", and the discussion is gone. README.md does say to edit a copy.
- **One exercise's sheet can replace another's.** week1/words.csv and week2/words.csv both give words.txt. A second start on stops.csv saves to stops-2.work.tsv, and that file's sheet replaces the one for a different list, stops-2.csv, while stops.txt goes stale. Opening stops-2.csv then offers stops-2.work.tsv as its earlier work.
- **Ditto marks swallow rows.** In a hand-typed TSV file with the meanings `big`, `"`, `small` and `"`, the two marks are read as a spreadsheet's quotes. It opens with two rows of the four, and no warning. The same happens in CSV.
- **A row with a cell too many is taken if the last is empty.** Under `meaning,A,B`, the row `big, large,pa,` gives A the word "large", and gives B the word that was A's.
- **Some entries that aren't one word are read as one.** That goes for the variants `pata~pada` and `pi|pe`, for `вода река`, and for the placeholders `n.a.` and `none`. `at.ʃa` gets the one sound tʃ, despite its syllable break.
- **A row that's entered twice counts as two.** With `one,pa,fa` twice, "f before [a]" gets ✓, though it rests on one word.
- **A suffix that's set aside in every language makes the stem's end "the end of a word".** With at(i) : ad(i), ot(i) : od(i), ata : ata and ota : ota, all reconstructed, the report has "✓ B: \*t > d at the end of a word in the ancestor". No word ends in d, and "before [i]" is only under "Also fits".
- **Saved work that's cut off inside a word opens without warning,** with that word shortened. The program's own saves don't leave such a file, but a broken copy could.
- **Many languages make every move slow once the list is reconstructed.** With 200 rows, no missing words and up to a tenth of the sounds irregular, a move took 2 s with 20 languages, 11 s with 50 and 44 s with 100. With 10,000 rows by 20 and a tenth of the words missing it took 5 s, where README.md's figures for that size are one or two.
