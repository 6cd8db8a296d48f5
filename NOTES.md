# Notes
SPEC.md and README.md give the main rules. No question about the spec is open.

## Rules that must always hold
1. Aligning never changes a word's sounds or their order.
2. A missing word is never treated as a lost sound.
3. A condition is offered as an explanation only if it separates all the examples.
4. Every exception stays listed with its word.
5. Every column that has a sound which counts is in exactly one pattern, and agrees with it.
6. My work comes back as I left it, from the file that's named at the end. Saving it never overwrites my word list or anyone else's file.
7. Neither a move nor setting aside ever takes an ancestor from another row without saying so.
8. What's set aside keeps its sounds, their order and its gaps, and stays listed with its word and reason. It's never counted as a match, a loss or an exception, and taking it back restores every finding.
9. The sheet says just what the screens say when I press `w`, with every exception and all that's set aside.
10. Writing a sheet changes no alignment, proposal or finding, and never destroys anything that I wrote.
11. If the reconstructed word explains every example without a list, the explanation shown uses no other word. That holds even if it says where the sound stayed the same, or needs both sides.
12. A number always gives the same invented family, since saved work finds its solution by that number.

## Other rules that a user would notice
### Patterns
- Rows count as they stand, aligned or not. A column with nothing but gaps and what's set aside is in no pattern.
- A pattern is regular if it's in two or more rows that each have at least two words that count in that column. Otherwise it's a one-off.
- A column with a missing word joins a pattern if it shares a sound with it and fits no other. If it fits several, it's listed apart as unsure. So is one that fits just one, in the rare tangle where joining would leave another pattern's column fitting two, or some column fitting none.
- If aligning removes or changes a pattern, its proposal is kept out of sight, and returns with it.
- The message about lost ancestors counts the unchanged rows in which some column had an ancestor, and now has none or another. After a suggestion, it takes the place of the usual advice. Undo and redo give no count.
- An ancestor of `-` means that the sound was added later. Each sentence on it says where it was tested. \*∅ is tentative (~) at best wherever its mark is shown, but a language that adds nothing gets ✓, and so does a finished row.

### Conditions
- A condition names the neighbor before, after or on both sides. It can be one sound, a natural class, the edge of the word or, as a last resort, a list of sounds.
- Each outcome has one condition or is "elsewhere", so "t after [s]; otherwise θ before a vowel; t elsewhere" is never offered. Three or more outcomes take rules that apply in order.
- The neighbor may be in the reconstructed word, the language's own word or a sister's. Unless rule 11 decides, a rule is preferred, in order of weight, if it has no list, says where the sound changed, isn't in a sister's word, has one side, and is in the reconstructed word.
- Up to two other conditions that fit every example are shown under "Also fits", in that same order and in any of those words. One that a symbol of unknown class puts in doubt is passed over for the next.
- A condition isn't offered if it needs a neighbor that's missing or not yet reconstructed.
- To limit coincidences, a condition on both sides or in a sister's word needs two examples, a sister is consulted on one side only, and a list needs more examples than it has sounds.
- An explanation is tentative if it uses a list, or if an outcome is in only one row. That row's word is then named.
- A symbol of unknown class makes an explanation tentative even in an example that an earlier rule decides. It's named with the word that it's in, which may be a sister's or the ancestor's. The edge of a word raises no doubt.
- With no explanation, the exceptions are the words that differ from the commonest outcome, or from a near miss if one leaves fewer. A near miss is always shown as failing.
- Each rule of a near miss has to get right at least twice as many words as it gets wrong or leaves out of its outcome, and at least two more than it gets wrong. It has no list, and leaves at least two words to "elsewhere", which is one of the two commonest outcomes.
- On the Rows screen, the arrows and `e` stop at each of a row's exceptions, so that none is out of reach.
- A sound is classed by its first letter, so a diphthong goes by how it starts, and a is neither front nor back. The spellings ch, sh, th, ng, č, š, ž, ñ, ü, ö, ä, þ, ı, ʻ and ' have their usual values. Affricates and clicks count as stops. The IPA's marks for voicing count, so l̥ is voiceless.

### Setting aside
- On a word that's wholly set aside, the other of `b` and `o` changes the reason. The word keeps any affixes meanwhile.
- A word can have one prefix and one suffix. The same key on another sound moves the boundary.
- All four keys are refused on a missing word. `(` and `)` are refused on a gap, in a word that's wholly set aside, or if no stem would be left. A refusal says why, and changes nothing.
- The gaps of a word that's wholly set aside don't keep `A` from its row, and a row with no other word is never finished.
- A word counts as missing from its suffix's first sound to the row's end, and from the row's start to its prefix's last sound. A gap between affix and stem is a gap.
- What's set aside can be shifted, and an affix stays with its sounds. A suggestion leaves a wholly set-aside word as it is, and puts an affix right beside its stem.
- Lists pick out no sound of a word that's set aside in their column. The Align screen brackets the cells that don't count, and gives the reason beside them.
- On the Rows screen, each loan, unrelated word, prefix and suffix has a line below its row's exceptions, and the heading counts them. That includes the affixes of a word that's wholly set aside.
- A sound's report lists a set-aside word once for each reason. Such words change no mark, and `e` passes them by.

### Files
- A raised nasal, as in ⁿd, and a tone letter or digit are sounds of their own, unless spaces say otherwise.
- Any kind of dash or minus sign counts as a dash.
- The letter that makes an entry a word can be of any script, but a mark such as ʰ or ː isn't one, and nor is a plain apostrophe. An ancestor needs no letter.
- Reading drops stress marks, syllable dots and invisible characters, and composes accents (NFC). A word with any of `, ; / ( ) [ ] ? * #` is refused with its line, since it's likely to be two words or a remark.
- In a word list, an entry with spaces is refused with its line if one of its pieces would by itself be three or more sounds, with both a vowel and a consonant among them. Gaps don't count as sounds. Saved work, which is known by its first line, is never refused for this.
- Saved work writes affixes as `( t a ) t a l ( i )`, and a wholly set-aside word as `k u m [loan]` or `k u m [unrelated]`. Any other use of `( ) [ ]` there is refused.
- Work is saved within about a second of a change, and however the program ends. Nothing is written while the file already holds the work, even if someone has changed its comments or its layout. Undo history and a list's comments aren't saved.
- Only a file of saved work that this run opened or made is rewritten, and never one that begins with a byte-order mark. Otherwise, or if that file can't be written, the work takes the next free name in the current folder, after the file that was opened, such as romance-2.work.tsv.
- A fresh start on a list points to its first file of earlier work.
- A link to a file outside the current folder is refused, though the file's own path works.
- A failed save is reported after the last key's message, which stays. If the last save fails, the work is printed and the exit code is 1.

### The sheet
- `w` writes it on any of the four screens, but not while a dialog is open.
- Saved work records the sheet's name in a line such as `# Begun from: romance`. Older work gains that line when it's next written, with the name that it then goes by. A name with a slash is ignored.
- A tab or a line break in a name or a meaning is written as a space. As on the screens, a mark of text direction is left out, and any other control character is `?`.
- The same work always gives the same sheet.
- It replaces an unedited sheet, whichever run or list wrote it. Any changed byte is an edit, even other line endings.
- A file that's left alone is called an edited or older sheet if it has the checksum's line, or the Rows heading with the languages' names below it. Any other is said not to be a sheet.
- A sheet that can't be written isn't tried again until the next `w`.

### Invented families
- A family has four languages and 48 rows, with some missing words. Each language has one loss, one conditioned change and one shift, all seen in at least three words.
- The solution gives away only the ancestral words that the student has finished.
- The solution counts the loan as set aside for either reason, and names every other word that's wholly set aside.
