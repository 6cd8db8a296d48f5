# Notes

## Open questions about the spec
- **Whose neighboring sound?** The spec doesn't say. The reconstructed word is tried first, then the language's own word, then each sister's, since the sound that caused a change may survive only there.
- **What are "all the examples" when a word is missing?** Patterns are compared one language at a time, and the examples are all the words that this language has. A row that it has no word for is evidence neither way.

## Rules that must always hold
1. Aligning never changes a word's sounds or their order.
2. A missing word is never treated as a lost sound.
3. A condition is offered as an explanation only if it separates all the examples.
4. Every exception stays listed with its word.
5. Every column of every row is counted in exactly one pattern, and agrees with it.
6. My work comes back as I left it, and saving it never overwrites my word list or anyone else's file.
