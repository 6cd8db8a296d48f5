# Sounds Across Sister Languages
This program is for students of historical linguistics, who compare words from related languages to reconstruct the language that they came from. It runs in a terminal.

You give it a list of related words, and line up each row's words so that matching sounds share a column. The program gathers the columns that are alike into *patterns*. A pattern says which sound each language has in such a column, so k : k : k : ʃ means that three languages have k where the fourth has ʃ.

You then give each pattern an *ancestor*, which is the sound that you think it came from, and is written with a star, as in \*k. If two patterns have the same ancestor, the program looks for a neighboring sound that explains their difference. If it finds none, it lists the words that are exceptions. At the end it writes a sheet for you to hand in.

## From a word list to a sheet
Run these commands in the project's folder. The first builds the program, and the second opens a list of words from four Romance languages.

    stet build
    tmp/main examples/romance.csv

The program looks best in a terminal of 80 by 24 or more. You can press `?` to see all the keys.

1. Press `A` to have the words lined up for you. The message begins "Realigned 9 rows".
2. The cursor is in the first column of *goat*, whose pattern is k : k : k : ʃ. Press `*` and then `1` to give that pattern the ancestor \*k.
3. Press `]` six times to reach *color*, which begins with k : k : k : k. Press `*` and `1` again to give it \*k too.
4. Press `3` to see the report on \*k. It says that French has ʃ just where the Italian word has [a] next.
5. Press `w` to write the sheet. The message is "Wrote romance.txt."
6. Press `q` to quit. To carry on later, run `tmp/main romance.work.tsv`.

The sheet, romance.txt, begins like this:

    *k is explained: 2 patterns, 10 examples
    ✓ Italian: *k > k
    ✓ Spanish: *k > k
    ✓ Portuguese: *k > k
    ✓ French: *k > ʃ before [a] in Italian; k elsewhere
      Also fits: ʃ before a low vowel in Italian; k elsewhere
      Also fits: ʃ before a low vowel in Portuguese; k elsewhere

    0 of 24 rows reconstructed, with 0 exceptions
      Meaning  Ancestor  Italian  Spanish  Portuguese  French
    ~ goat     *k????    kapra    kabra    kabra       ʃɛvr
      dear     *k???     karo     karo     karu        ʃɛr

In a report, ✓ marks an explanation that fits every word, ~ marks a tentative one that may not hold, and ✗ marks a sound that has exceptions. Beside a row, ~ means that one of its columns matches no other row. Each ? in an ancestral word is a sound that you haven't reconstructed yet.

The Italian word is used here because the vowels have no ancestors yet. Whenever the reconstructed word explains every example without a list of sounds, that's the explanation shown.

## Working on a list
The keys `1` to `4` choose a screen. Align is where you line words up, Patterns lists the patterns with their surroundings, Ancestors has the reports, and Rows shows every row with its reconstruction and its exceptions.

On the Align screen, the arrows move the cursor, `<` and `>` shift the sound or gap under it, Space opens a gap and `x` closes one. `u` undoes a change.

An ancestor belongs to its pattern. If only one row has a word in some language, moving that word or setting it aside can change the pattern for all its rows. You're then told how many other rows lost an ancestor, and `u` brings it back.

Some words and endings don't descend from the row's ancestor. On the Align screen, `b` sets the word under the cursor aside as a loan, and `o` as unrelated. `(` sets aside this sound and all after it as a suffix, and `)` this sound and all before it as a prefix. The same key takes it back. What's set aside counts as missing, though an affix's sounds can still be the cause of a change beside them. It's shown in brackets, as in (pero) or frat(ɛlːo), and is listed below its row and at the end of the report on each sound whose columns it's in.

### Invented families
If you have no list, `tmp/main --invent 7` invents a family of languages, which is the same for everyone who uses the number 7. Run `tmp/main` alone for a menu that can invent a family or open a list in the current folder.

`S` shows an invented family's solution, whose changes happen all at once, with each condition in the ancestor. The solution also says whether you've set the loan aside. Each family has one loan, which doesn't always show as an exception: in about one family in five the right answer lists none for it, and in about one in a hundred it lists a regular word.

### Saved work and the sheet
Work is saved as you go, in the current folder, under a name such as romance.work.tsv. Open that file to carry on. If it has been deleted by the time you quit, it's written again, and if something else has changed it, your work takes the next free name. The last message says which file has it. The word list itself is never changed.

The sheet is plain text, and goes in the current folder too. It's named after the list or family that the work began from, as romance.txt and family-7.txt are, whatever the saved work is now called. It has each ancestral sound's report, without the tables of patterns, and then the Rows screen, with every language and nothing cut short.

The sheet's last line is a checksum, so pressing `w` again replaces it only if it hasn't been edited in any way. An edited sheet, your word list or any other file of that name is left alone: no sheet is written, and the message says why. Rename that file, and press `w` again.

## Word lists
A list is a CSV or TSV file in UTF-8. Its first column has the meanings, and each of the others has one language's words. Lines at the top that begin with `# ` are comments.

    meaning,Tongan,Samoan,Maori
    fire,afi,afi,ahi
    sky,laŋi,laŋi,r a ng i
    dog,kuliː,?,kuriː

- An entry that's exactly `NA`, or has no letter, is a missing word: an empty cell, `?`, a dash, `0`, `_` or `…`. Any other placeholder with a letter, such as `na`, `N.A.` or `none`, can't be told from a word, and its language will seem to have lost sounds. A word that's written in digits or signs alone is taken for missing. All of that goes for saved work too.
- A dash inside a word is a gap. The brackets `( ) [ ]` are refused, so set a word or an affix aside in the program. Any other bracket, such as ⟨ or {, is read as a sound.
- Each letter is a sound, together with its diacritics and marks such as ʰ and ː. So are tied letters, tʃ and dʒ. But tʃ and dʒ are split in two if either letter has a combining diacritic, as in dʒ̊, unless spaces or a tie say otherwise. To split a word another way, put spaces between all its sounds.
- An entry is one word. `te ika` is refused, since the piece ika would by itself be three sounds, with a vowel and a consonant. Shorter words such as `ka li`, or words in another script, can't be told from sounds, and are each read as one. A real sound that looks like a word, such as `t ang` with ang as one sound, is refused too.
- Classes such as "a front vowel" go by the International Phonetic Alphabet. Any other symbol can still be a condition by itself.
- The program can't tell what class a symbol such as I, ł or ’ belongs to, and predicts as if it were in none. An explanation that names a class in its place is tentative (~), and the report names the symbol. But its word may still be listed as an exception, or keep a true condition from being found. Tone letters and digits raise no doubt, even if you write 7 for a consonant. Nor does a letter that you use with a value other than the IPA's, such as y for a glide.

## Speed
A move takes under 0.1 s in a list of 2,000 rows and 10 languages, or half a second if it's all reconstructed and many words are irregular. With 10,000 rows and 20 it takes about a second, or two if it's unaligned and half of the words are missing. That list's sheet takes about a quarter of a second.

Many languages make a move slow, even in a short list. With 200 reconstructed rows and a tenth of the sounds irregular, it takes about 2 s for 20 languages and 10 s for 50.

## Files from older versions
- The sheet for work that an older version saved is named after its family's number, or else after the work's own file.
- A sheet from an older version has no checksum, so it can't be told from an edited one, and is left alone.
- Work that was saved while `NA` was still read as a word has `N A`, which stays a word until you change it to `?` in the file. An ancestor that was given to a pattern with a placeholder such as `0` in it may need giving again.

## What's proved, and what isn't
The proofs are about what the program works out from the table in memory. They don't rule out a crash. That each key makes its change, that the results are then worked out afresh, and how they're worded and drawn on the screens and the sheet, are only tested.

Below, a sound's *examples* are the columns that are reconstructed with it. An *account* says what became of it in one language, such as "ʃ before [a]; k elsewhere".

These rules are proved:
- No shift, gap or suggested alignment adds or drops a word, changes its sounds or their order, or changes what's set aside.
- A missing word is never read as a gap, and is never an exception.
- Where a word is set aside, it's never counted as a sound, a gap or an exception. The rest of this list treats it as missing in those columns.
- Setting aside moves no sound or gap, deletes no proposal and always leaves a stem. If a word has nothing set aside, the same key twice leaves it as it was. That the patterns and reports then return is only tested.
- Every column that has a sound is counted in exactly one pattern. Which pattern is only tested.
- A pattern has the ancestor that you gave it. If you gave none to an unsure pattern, it takes one just when all the patterns that it's listed as fitting have the same.
- If a shift, a gap, a suggestion or setting aside takes an ancestor from a row that it didn't change, or gives it another, the message says that an ancestor was lost. The number of rows in that message is only tested.
- No column that's reconstructed with a sound is left out of its examples, and each language is judged on all those that it has a word for. A sound is never marked better than its worst language.
- A sound that was added later (\*∅) is judged only on the columns where some language adds it, so a language that adds it is tentative at best.
- A sound's neighbor is the nearest sound on that side, even in an affix, or else the edge of the word. But the reconstructed word leaves out any column whose sounds are all set aside, so its edge may be just the edge of the stem.
- An account predicts by the first rule whose condition holds, and predicts nothing if that turns on a neighbor that isn't known.
- If an explanation names a class, such as "a front vowel", and an example has a symbol of unknown class in that place, the explanation is tentative. No such condition is offered under "Also fits".
- The exceptions to an account are exactly the words that it fails to predict, and any exception marks its sound as unexplained.
- Every exception, and every word or affix that's set aside, is listed under its row. A sound's report lists all its exceptions, and every word that's set aside in one of its examples. The sheet keeps all those lines. That nothing else is listed, and that each line is in its right place on the sheet, are only tested.
- The program writes a file only under a free name, over a file that it takes for an unedited sheet, or over one that it takes for its own saved work and finds unchanged. Telling those from an edited sheet, your word list and other files, and remembering what the saved work held, are only tested. A change that another program makes in the instant before a save can be missed.
- The last message names a file only after a save of the work as you left it. A save either writes the work, or finds it in the file already, and it fails only after a new file has been tried. Telling that a file holds the work, that the message has the right name, and that the work is saved as you go, are only tested.

These rules are checked on every call, by code that's proved to do so:
- An account counts as an explanation only if it predicts all of the examples. So two words that differ in the very same surroundings are never called explained.
- Every column agrees with its pattern. If one didn't, the program would report an internal error and not show it.

The rest is only tested:
- A plain model checks which pattern a column with a missing word joins, on drawn lists with many missing words.
- Tests check where each key puts an affix's boundary, and when it's refused. On drawn lists, a word that's wholly set aside gives just the findings that a missing one does, and a suggestion goes by the stems alone.
- Each symbol's classes are compared, letter by letter, with a second copy of the IPA chart.
- A model student reads each report on drawn lists, holds its sentences against the words, and looks for the exceptions on the Ancestors, Rows and Align screens. Each pattern's surroundings are compared with its words too. That's also done with words and affixes set aside.
- The sheet says just what the Ancestors and Rows screens say, on drawn lists and after drawn keys. Tests also check its name, that only `w` writes it, that it has no solution, and that a failed write leaves the old sheet or the new.
- A near miss is an account that's shown although it has exceptions. On drawn lists, it puts right at least two words that differ from the commonest outcome, and leaves fewer exceptions in all. A word that has the sound twice counts twice.
- An explanation in the reconstructed word is the one shown whenever there is one with no list. That's held against a plain search on drawn lists.
- Tests check that the search finds other conditions where there are some, and they cover undo and invented families. A model student follows the solutions of drawn families, and gets every word but the loan.
- Tests cover reading a list, which includes telling a missing word from a real one and splitting words into sounds. They also check that saved work reads back the same.

`stet prove --thorough` checks the proofs, and `stet test --thorough --scripts` runs the tests.
