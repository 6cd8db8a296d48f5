# Sounds Across Sister Languages
A terminal table for aligning related words sound by sound, gathering their regular correspondences and testing proposed ancestral sounds against every row.

    stet build                       # writes tmp/main
    tmp/main                         # a menu: invent a family, or open a list in this folder
    tmp/main examples/romance.csv    # a word list, or saved work
    tmp/main --invent 7              # the same invented family for everyone who uses 7

It looks best at 80 by 24 or more. Press `?` for all the keys, and `q` to quit.

## A short tour
1. Open examples/romance.csv. The arrows move the cursor, `<` and `>` shift the sound or gap under it, Space opens a gap and `x` closes one. `u` undoes. For now, press `A` to have alignments suggested.
2. The first column of *goat* is k : k : k : ʃ. Press `*` and then `1` to give that pattern the ancestor \*k.
3. Press `]` six times to reach *color*, which begins with k : k : k : k. Press `*` and `1` again.
4. Press `3` to see what explains the difference:

        ✓ French: *k > ʃ before [a] in Italian; k elsewhere

`2` lists the patterns with their surroundings, and `4` shows every row with its reconstruction and its exceptions. In an invented family, `S` shows the solution.

Work is saved as you go, in the current folder, here as romance.work.tsv. Open that file to carry on. The word list itself is never changed.

## Word lists
A list is a CSV or TSV file in UTF-8. Lines at the top that begin with `# ` are comments.

    meaning,Tongan,Samoan,Maori
    fire,afi,afi,ahi
    sky,laŋi,laŋi,r a ng i
    dog,kuliː,?,kuriː

- An empty cell, `?` or a dash alone is a missing word. A dash inside a word is a gap.
- Each letter is a sound, together with its diacritics and marks such as ʰ and ː. So are tʃ, dʒ and tied letters. To split a word another way, put spaces between all its sounds.
- Classes such as "a front vowel" go by the International Phonetic Alphabet. Any other symbol can still be a condition by itself.

## What's proved, and what isn't
Proved:
- No shift, gap or suggested alignment adds or drops a word, or changes its sounds or their order.
- A missing word is never read as a gap, in a column or in the examples of an ancestral sound, and is never an exception.
- Given an ancestral sound's examples, the exceptions to an account are exactly the words that it fails to predict.

Checked on every call, by code that's proved to do so: an account counts as an explanation only if it predicts all of those examples. So two words that differ in the very same surroundings are never called explained.

Only tested: gathering columns into patterns, collecting each sound's examples, finding neighbors and their classes, what an account predicts from them, whether the search finds a condition where there is one, undo, invented families, reading and saving files, and all that the screens show.

A move takes about 0.05 s in a list of 2,000 rows and 10 languages, and under a second with 10,000 rows and 20.
