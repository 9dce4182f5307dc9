# Notes

## Open questions about the spec
- **May a phrase that has no comma match across a label's comma?** The spec says that a phrase wins "even when it contains a comma", and that punctuation is inconsistent. Here a match crosses a comma only where the dictionary's phrase has one. Otherwise "Lavender, Water" would silently become the single ingredient "Lavender Water". The price is that "Alcohol, Denat." needs a spelling with that comma in the dictionary, or "Denat" is reported as unknown.
- **What is a standard ingredient number?** The spec names no register, so it's any u32 that the caller supplies.

## Rules that must always hold
1. No word of a label is silently dropped: each is in exactly one ingredient or unrecognized stretch.
2. Ingredients come back in label order, and their positions point at the words that named them.
3. At each position the longest known phrase wins, even when it contains a comma.
4. An ingredient is reported only where the label has one of its names. Case and punctuation don't hide a name, and two ingredients in a list aren't merged into a third.
5. Adding or removing a phrase changes no other phrase, not even a longer one that begins with it.
6. A phrase that's refused changes nothing.
