# Reviews

## 2027-01-09, at a9dc3e0
I read the code and its claims, and typed into the built program on a pseudo-terminal. I tried:
- 1,200 drawn lists with odd sounds, names and meanings. Each that opened got 250 drawn keys, in a terminal from 1 by 1 to 200 by 60. None panicked, and the saved work always reopened to give the same sheet. A CSV file with a tab inside a language's quoted name is refused, with a misleading message.
- A sheet's name taken by a folder, a pipe, a link, the list, an empty file, and a sheet that was cut short or edited. Odd and overlong file names.
- Two runs on one file, saved work that's replaced, deleted or cut short, four signals, a closed terminal and pipes. Keys, clicks and pastes that shouldn't get past a dialog.
- Separators, quotes, comments, placeholders and repeated rows. Lists of up to 10,000 rows by 20 languages, and 200 by 100.

Below, stops.csv has the header `meaning,A,B` and the rows `one,pa,fa`, `two,pi,fi`, `three,pu,fu` and `four,pa,pa`.

### Bugs, worst first
1. **Quitting loses the work if its file has been deleted or replaced since the last change, and says that it's saved.**
   - Input: open stops.csv, press `*1` and wait two seconds. Press `]]]*1jb` and wait again. From another shell, delete stops.work.tsv, or put back a copy from after the first `*1`, as a syncing folder might. Press `q`.
   - Right: the work is still on the screen, so it should be on disk afterwards. NOTES.md says that work is saved "at the end", that it takes the next free name if its file "has changed meanwhile", and that it "comes back as I left it" (rule 6).
   - Seen: exit code 0, and "Your work is in ./stops.work.tsv. Open that file to carry on." After the deletion there's no such file, and all the work is gone. After the replacement the file lacks the second ancestor and the loan, and no other file has them. After a replacement, one more change before `q` does get the work saved in a new file.
2. **An invented family's sheet can take another name, which leaves a stale one to hand in.**
   - Input: run `--invent 3`, and press `Aq`. Run it again, and press `Awq`. Open family-3-2.work.tsv, as the program says to, and press `*1w`.
   - Right: "Wrote family-3.txt." The ticket says that invented family 3 gives family-3.txt, and that writing again replaces it, so that no stale copy is handed in. README.md gives that name too. NOTES.md leaves this open for lists because saved work doesn't record its list, but this file does say "# Invented family 3".
   - Seen: "Wrote family-3-2.txt." family-3.txt stays as it was, with no report on \*i.
3. **Some brackets are read as sounds, and a sister is then said to have lost them.** This is a small one, since they can be seen in the grid.
   - Input: a list with `meaning,A,B`, `one,⟨pa⟩,pa` and `two,⟨pi⟩,pi`, in the brackets that linguists put around a spelling. Press `A*1w`.
   - Right: line 2 is refused, as it is with `(pa)`. README.md says "Brackets are refused", and NOTES.md that all are in a word list, though its list of refused signs has only `( ) [ ]`.
   - Seen: it opens, and the sheet has "✓ B: \*⟨ > ∅". `<pu>`, `{pu}` and full-width `（pa）` are taken too.

### For the owner to decide
I saw each of these. They follow the notes, or could fairly be wanted, but could hurt a student.
- **`w` destroys whatever was added below a sheet.** With a discussion typed at the end of stops.txt, `w` says just "Wrote stops.txt.", and the discussion is gone. README.md does say to edit a copy.
- **One exercise's sheet can replace another's.** week1/words.csv and week2/words.csv both give words.txt. A second start on stops.csv saves to stops-2.work.tsv, and that file's sheet replaces the one for a different list, stops-2.csv, while stops.txt goes stale. Opening stops-2.csv then offers stops-2.work.tsv as its earlier work.
- **Ditto marks swallow rows.** In a hand-typed TSV file with the meanings `big`, `"`, `small` and `"`, the two marks are read as a spreadsheet's quotes. It opens with two rows of the four, and no warning. The same happens in CSV.
- **A row with a cell too many is taken if the last is empty.** Under `meaning,A,B`, the row `big, large,pa,` gives A the word "large", and gives B the word that was A's.
- **Some entries that aren't one word are read as one.** That goes for the variants `pata~pada` and `pi|pe`, for `вода река`, and for the placeholders `n.a.` and `none`. `at.ʃa` gets the one sound tʃ, despite its syllable break.
- **A row that's entered twice counts as two.** With `one,pa,fa` twice, "f before [a]" gets ✓, though it rests on one word.
- **A suffix that's set aside in every language makes the stem's end "the end of a word".** With at(i) : ad(i), ot(i) : od(i), ata : ata and ota : ota, all reconstructed, the report has "✓ B: \*t > d at the end of a word in the ancestor". No word ends in d, and "before [i]" is only under "Also fits".
- **Saved work that's cut off inside a word opens without warning,** with that word shortened. The program's own saves don't leave such a file, but a broken copy could.
- **Many languages make every move slow once the list is reconstructed.** With 200 rows, no missing words and up to a tenth of the sounds irregular, a move took 2 s with 20 languages, 11 s with 50 and 44 s with 100. With 10,000 rows by 20 and a tenth of the words missing it took 5 s, where README.md's figures for that size are one or two.

## 2027-01-09, at b59a711
This is a second look at the same code, so the bugs above are still there, and I didn't repeat their trials. I held the search and the splitting of words against each rule in NOTES.md, and typed into the built program on a pseudo-terminal. I also tried:
- The right answer, with the loan set aside, for every family that the menu can give (1 to 9,999), through a caller that I didn't commit. None had an exception or a tentative sound.
- Saves and sheets that fail partway, under a limit on file size. Ctrl-Z and then a closed terminal, saving while a dialog is open, and saved work that's reached by a link or is in another folder. No work was lost. I couldn't try read-only files, since this account can write to them.
- The start menu, the dialogs in a terminal of 40 by 12, other separators and line endings, comments in odd places, and saved work that's edited by hand.
- Lists with 80 to 95% of their words missing and no ancestors yet, of up to 10,000 rows by 20 languages and 1,000 by 200. No step took 3 s.

I found no panic, and the three bugs lose no work. Below, a list is given by its rows, with spaces for commas. Its meanings are 1, 2, 3 and so on, and its languages are A, B and C.

### Bugs, worst first
1. **A near miss is passed over, so regular words are listed as exceptions.**
   - Input: `ki si`, `kim sim`, `kit sit`, `ka sa`, `ku su`, `kam kam`, `kat kat`, `kap kap`, `kum kum`, `kut kut` and `kup kup`. Press `*1]]]]]*1w`, which gives k : s and k : k the ancestor \*k.
   - Right: the near miss "s before [i]; k elsewhere", which fails just for sa and su. NOTES.md says that the exceptions go by a near miss "if one removes at least two of them" and leaves fewer in all. This one removes three of the five, and adds none.
   - Seen: "Exceptions to k:" with si, sim, sit, sa and su, and "5 exceptions". There's no near miss. Without the row `ku su` it's shown, with one exception.
2. **A sister's word is used although the reconstructed word has the condition, which then isn't shown at all.**
   - Input: `sta sta sta`, `sti sti sti`, `ata aθa ata`, `nti nθi ati` and `rta rθa ata`. Press `2`, give every pattern A's sound with `*1` and Down, and press `w`. This is Grimm's law, beside a sister that has turned n and r into a.
   - Right: "✓ B: \*t > t after [s] in the ancestor; θ elsewhere", which is what's shown if C is left out of the list. NOTES.md says that the neighbor is looked for "in the reconstructed word first, then in the language's own word, then in each sister's".
   - Seen: "✓ B: \*t > θ after [a] in C; t elsewhere". Both lines of "Also fits" are in C too, so the report on \*t never mentions [s].
   - The language's own word can come first too. The right answer to family 318 gives "d after a high vowel", and has the true "d between vowels in the ancestor" only under "Also fits". That happens 8 times in the 9,999 families.
3. **tʃ and dʒ become two sounds if a letter has a diacritic.** This is a small one, since it can be seen in the grid.
   - Input: `adʒ adʒ̊` and `idʒ idʒ̊`. Press `A2`, give every pattern A's sound with `*1` and Down, and press `w`.
   - Right: dʒ̊ is one sound, as tʃʰ and tʃʼ are. README.md says "Each letter is a sound, together with its diacritics and marks such as ʰ and ː. So are tʃ, dʒ and tied letters."
   - Seen: it's d and ʒ̊, and the sheet has "✓ B: \*dʒ > d" and "~ B: \*∅ > ʒ̊". t̠ʃ, dʒ̤ and tʃ̬ are split too.

### For the owner to decide
I saw each of these. They follow the notes, or could fairly be wanted, but could hurt a student.
- **The solution doesn't say that its changes happen all at once.** Family 7 lists Velk's loss of final \*i before "\*n > ɲ before a front vowel". In that order \*sani gives san, but Velk has saɲ. In 5,486 of the 9,999 families, the listed order gives some wrong word. The solution also leaves out "in the ancestor", which in a report would mean the language's own word.
- **A fresh start points to the oldest work, and its sheet replaces the newest.** Start on stops.csv twice, and finish in the second run. A third start says to open stops.work.tsv, though the finished work is in stops-2.work.tsv. Opening that first file and pressing `w` replaces the finished sheet with the earlier attempt's.
- **One row with a missing word can turn a ✓ into three exceptions.** `aki as`, `oki os`, `uki us`, `aka ak`, `oka ok`, `uka uk` and `ika ik` give "✓ B: \*k > s before [i] in A". Add `? ek`, and it's ✗, with as, os and us as the exceptions. Nothing points to the new row.
- **A suggestion can hide a loss before a suffix.** With `sat sa-i` and the i set aside, B has lost t. `a` moves the suffix under the t, so that B counts as missing there. Among words that keep t, the report then says "✓ B: \*t > t".
- **A second `A` undoes a correction.** In romance.csv, press `A`, close the gap in Portuguese *moon* with `x`, and press `A` again. The gap is back, and the message doesn't say in which row.
- **A hyphen that marks a stem keeps `A` from its row.** `-bona bona` stays as - : b, b : o and so on, and `A` says "There's no other alignment to suggest." The Rows screen and the sheet show just bona and bona.
- **One word is enough for "regular".** With the one row `pa fa`, the sheet has "\*p is regular: 1 pattern, 1 example" and "✓ B: \*p > f". The help says that what's seen once is marked ~, and here only the row is.
- **The keyboard's g and the IPA's ɡ are different sounds.** A list that mixes them can give "✓ B: \*g > ɡ before [a]; g elsewhere".
- **Editing saved work has traps.** A `# ` comment that's added below its first line is deleted at the next save. Adding a language puts every ancestor out of sight, with no message but "Nothing is proposed yet."
- **Lines that aren't rows are read as rows.** A row that's commented out, as `# two,pi,pi`, still counts. So does a second list's header, and if that's `meaning,B,A`, the words below it go to the wrong languages.
- **Enter on an exception on the Rows screen doesn't go to its word,** if you reached it by the arrows. It goes to the row, in the cursor's earlier language, so `b` can then set aside the wrong word.
- **Three of the 9,999 families have a word that can't be reconstructed.** They're 1947, 2098 and 3971. In 1947 ‘three’ is etewi, itiwi, itiwi and a missing word, and the solution says that it "was \*hetewi, not \*etewi".
