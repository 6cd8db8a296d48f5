# Notes

## Open questions about the spec
- **May the reconstructed word's explanation give one outcome two rules,** as in "t after [s]; otherwise θ before a vowel; t elsewhere"? It may not, since enough such rules would make a list. Each outcome has one condition, or is "elsewhere".

## Rules that must always hold
1. Aligning never changes a word's sounds or their order.
2. A missing word is never treated as a lost sound.
3. A condition is offered as an explanation only if it separates all the examples.
4. Every exception stays listed with its word.
5. Every column that has a sound which counts is in exactly one pattern, and agrees with it.
6. My work comes back as I left it, and saving it never overwrites my word list or anyone else's file.
7. Neither a move nor setting aside ever takes an ancestor from another row without saying so.
8. What's set aside is never counted as a match, a loss or an exception, and taking it back restores every finding.
9. Whatever is set aside stays listed, with its word and reason.
10. Setting aside never changes a word's sounds, their order or its gaps.
11. The sheet says just what the screens say when I press `w`, with every exception and all that's set aside.
12. Writing a sheet changes no alignment, proposal or finding.
13. The file that's named at the end holds my work as I left it.
14. `w` never destroys anything that I wrote.
15. If the reconstructed word explains every example without a list, the explanation shown uses no other word.

## Other rules that a user would notice
### Patterns
- Rows count as they stand, aligned or not. A column with nothing but gaps and what's set aside is ignored, and adds nothing to the reconstruction.
- A pattern is regular if it's in two or more rows that each have at least two words that count in that column. Otherwise it's a one-off.
- A column with a missing word joins a pattern if it shares a sound with it and fits no other. If it fits several, it's listed apart as unsure, and takes their ancestor once they all have the same one.
- In a rare tangle, a column that fits just one pattern is listed as unsure too. That's only when joining it would leave another pattern's column fitting two, or some column fitting none, as when five columns each fit the two beside them in a ring.
- A proposal belongs to a pattern, not to a row. If aligning removes or changes the pattern, the proposal is kept out of sight, and returns with it.
- After a shift, a gap, a suggestion or a key that sets aside, the message counts the rows that it didn't change in which some column had an ancestor, and now has none or another. After a suggestion, that takes the place of the usual advice. Undo and redo give no count, since they return to what has been seen.
- An ancestor of `-` means that the sound was added later. It's tested only in the columns where some language has added a sound, and each sentence on it says so. So a language that adds a sound is tentative (~) at best, and so is \*∅ wherever its mark is shown. A language that adds nothing keeps ✓, and a row's own mark isn't affected.

### Conditions
- A condition names the nearest sound before, after or on both sides, passing over gaps. It can be one sound, a natural class, the edge of the word or, as a last resort, a list of sounds.
- An explanation in the reconstructed word alone, with no list, comes first, even if it says where the sound stayed the same or needs both sides. Conditions in other words can still be under "Also fits".
- Otherwise the language's own word and each sister's are tried too, since the sound that caused a change may survive only there. In order of weight, a rule is preferred if it has no list, says where the sound changed, isn't in a sister's word, has one side, and is in the reconstructed word.
- Patterns are compared one language at a time, and the examples are all the words that this language has. A row that it has no word for is evidence neither way.
- A neighbor that's missing or not yet reconstructed counts neither way, so a condition that needs it isn't offered.
- Three or more outcomes take rules that apply in order, with one outcome left as "elsewhere".
- To limit coincidences, a condition on both sides or in a sister's word needs two examples, a sister is consulted on one side only, and a list needs more examples than it has sounds.
- An explanation is marked as tentative if it uses a list, or if an outcome is in only one row. That row's word is then named.
- An explanation that names a class is tentative too if any example has a symbol that's in no class in that place, even one that an earlier rule decides. Each such symbol is named with the word that it's in, which may be a sister's or the ancestor's. The edge of a word doesn't count, and nor does a sound made of tone letters or digits, raised or not.
- Up to two other conditions that fit every example are shown too. One that such a symbol puts in doubt is passed over for the next.
- With no explanation, the exceptions are the words that differ from the commonest outcome, or from a near miss if one removes at least two of them. It may fail on other words, so long as it leaves fewer exceptions in all. Each of its rules has to remove at least two exceptions to its own "elsewhere". A word that has the sound twice counts twice. A near miss is always shown as failing.
- On the Rows screen, the arrows and `e` stop at each of a row's exceptions, so that none is out of reach.
- A sound is classed by its first letter, so a diphthong goes by how it starts, and a is neither front nor back. The spellings ch, sh, th, ng, č, š, ž, ñ, ü, ö, ä, þ, ı, ʻ and ' have their usual values. Affricates and clicks count as stops. The IPA's marks for voicing count, so l̥ is voiceless.

### Setting aside
- `b` sets a word aside as a loan, and `o` as unrelated. The same key takes it back, and the other changes the reason. It keeps any affixes meanwhile.
- `(` sets aside a suffix from this sound on, and `)` a prefix up to it. A word can have one of each. The same key on the same sound takes the affix back, and on another moves its boundary.
- All four are refused on a missing word. `(` and `)` are refused on a gap, in a word that's wholly set aside, or if no stem would be left. A refusal says why, and changes nothing.
- A word that's wholly set aside counts everywhere as missing. So its gaps don't keep `A` from its row, and a row with no other word is never finished.
- A word counts as missing from its suffix's first sound to the row's end, and from the row's start to its prefix's last sound. A gap between affix and stem is still a gap. In the other columns, an affix's sounds are still neighbors.
- What's set aside can be shifted, and an affix stays with its sounds. A suggestion goes by the stems alone, leaves a wholly set-aside word as it is, and puts an affix right beside its stem.
- Lists use brackets, as in (pero), frat(ɛlːo) and (ta)tali, and pick out no sound of a word that's set aside in their column. The Align screen brackets the cells that don't count, and gives the reason beside them.
- On the Rows screen, each loan, unrelated word, prefix and suffix has a line below its row's exceptions, and the heading counts them. The affixes of a word that's wholly set aside stay listed there, and are counted.
- A sound's report ends with the words that are set aside in any of its columns, each once for each reason. They aren't exceptions, they change no mark, and `e` passes them by.

### Files
- A raised nasal, as in ⁿd, and a tone letter or digit are sounds of their own, unless spaces say otherwise.
- Any kind of dash or minus sign counts as a dash.
- `NA` and an entry with no letter are missing words in saved work too, where `N A` is a word. A letter can be of any script, but a mark such as ʰ or ː isn't one, and nor is a plain apostrophe. An ancestor needs no letter.
- Reading drops stress marks, syllable dots and invisible characters, and composes accents (NFC). A word with any of `, ; / ( ) [ ] ? * #` is refused with its line, since it's likely to be two words or a remark.
- In a word list, an entry with spaces is refused with its line if one of its pieces would by itself be three or more sounds, with both a vowel and a consonant among them. Gaps don't count as sounds. Saved work, which is known by its first line, is never refused for this.
- Saved work writes affixes as `( t a ) t a l ( i )`, and a wholly set-aside word as `k u m [loan]` or `k u m [unrelated]`. Any other brackets are refused, as all are in a word list.
- Work is saved within about a second of a change, and however the program ends, even with no change since it was opened or last saved. A deleted file is then written again. Undo history and a list's comments aren't saved.
- Nothing is written while the file already holds the work, even if someone has changed its comments or its layout.
- Only a file of saved work that this run opened or made is rewritten. If it has changed meanwhile or can't be written, or a list is opened afresh, the work takes the next free name in the current folder, after the file that was opened, such as romance-2.work.tsv.
- A fresh start on a list points to its first file of earlier work, even if there are later ones.
- A link to a file outside the current folder is refused, though the file's own path works.
- A failed save is reported after the last key's message, which stays.
- If the last save fails, the work is printed and the exit code is 1.

### The sheet
- Only `w` writes it, on any of the four screens, but not while a dialog is open. There's nothing to undo, and it never has an invented family's solution.
- Saved work records the name of its list or family in a line such as `# Begun from: romance`, which names the sheet. Older work gains that line when it's next written, with the name that it then goes by. A name with a slash is ignored.
- It has every language, and whole names and meanings, however the screens are scrolled or cut.
- A tab or a line break in a name or a meaning is written as a space. As on the screens, a mark of text direction is left out, and any other control character is `?`.
- It keeps the warning "No language keeps this sound as it was."
- Its last line is a checksum of the rest, and the same work always gives the same sheet.
- It replaces an unedited sheet, whichever run or list wrote it. Any changed byte is an edit, even other line endings.
- A file that's left alone is called an edited or older sheet if it has the checksum's line, or the Rows heading with the languages' names below it. Any other is said not to be a sheet.
- A sheet that can't be written leaves the earlier one whole, and isn't tried again until the next `w`.

### Invented families
- A family has four languages and 48 rows, with some missing words and one loan. Each language has one loss, one conditioned change and one shift, all seen in at least three words.
- A family isn't drawn again if its loan fails to show as an exception.
- Saved work finds its solution by the family's number, so a number has to keep giving the same family.
- The solution gives away only the ancestral words that the student has finished.
- The solution says whether the loan is wholly set aside, for either reason, and names every other word that is.
