# Reviews

## 2027-01-09, after the ticket on broken words
⏎ stands for a line feed. Everything here was seen through a small caller of the public calls.

**Tried:** about 90 labels by hand, for the edges of a break, other scripts, marks, asides, amounts and the gaps that README.md and NOTES.md name. Long words after a removal. 240,000 random labels, each read whole and then with its words broken: the half whose pieces are no words of the dictionary all agreed, and the other half led to the bugs below. 20 kinds of hostile label, with up to 200,000 breaks, brackets, accents or amounts: each took under a second, and its time grew in step with its size. Nothing panicked.

### Bugs
Both lose a name that's found only with its asides left out. Both are rare, and give an entry that needs a look, not a wrong single ingredient.

**1. A broken word's piece merges its entry with a neighbor, and both ingredients are lost.**
- Dictionary: Aqua 1, Coconut 2, Coconut Water 3, Watermelon Seed Oil 4.
- Label: "Aqua - Coconut - Water-⏎melon (Citrullus Lanatus) Seed Oil".
- Right: 1, then 2 at 7 to 14, then 4 at 17 to 58 with the note "(Citrullus Lanatus)". The program gives those verdicts for "Watermelon" and for "Wa-⏎termelon". Rule 13 of NOTES.md says that a known name is still recognized when it's broken, and README.md says that this holds "in the second scan too".
- Got: 1, and one unknown entry at 7 to 58.
- The same happens after a period, in "Aqua, Coconut. Water-⏎melon (Citrullus Lanatus) Seed Oil". In "Aqua, Coconut [+/- Water-⏎melon (Citrullus Lanatus) Seed Oil]" the flag is lost too.

**2. A known name turns into a mix of two other ingredients, if its broken word's pieces are both in one of them.**
- Dictionary: Aqua 1, Lemon 2, Tea Tree Oil 3, Lemon Teatree Oil 4.
- Label: "Aqua, Lemon¹ Tea-⏎tree Oil", with "-" or a soft hyphen.
- Right: 1, and then 4 with the note "¹", by rule 13 again, and since the longest name wins. The program finds 4 in "Lemon¹ Teatree Oil", "Lemon¹ Teat-⏎ree Oil" and "Lemon Tea-⏎tree Oil".
- Got: 1, and then a mix of 2 and 3.

### For the owner to decide
README.md or NOTES.md allows each of these, but each could hurt a user. The likeliest come first.
1. **In a label that's one to a line, a broken word's last piece passes for an ingredient.** "Aqua⏎Phenoxy-⏎ethanol⏎Parfum" has an unknown "Phenoxy" and then Ethanol, and "Ingredients: Di-⏎methicone" has Methicone. Nothing is joined in "Aqua / Phenoxy-⏎ethanol / Parfum" either. The ticket's "must hold" makes no exception for these labels, so this is a bug unless rule 8 comes first.
2. **A broken common name in brackets adds an ingredient that isn't there.** "Aqua, Lonicera Japonica (Honey-⏎suckle) Flower Extract" mixes the extract with Honey, and "Aqua, Citrullus Lanatus (Water-⏎melon) Fruit Extract" mixes it with Aqua. Unbroken, each is one ingredient with a note. A soft hyphen does the same, though it can't be a name's own.
3. **A broken "May con-⏎tain" can now lose its flags with no sign.** README.md's example adds "May contain" as a heading and skips it. With that dictionary, "Aqua. May con-⏎tain: Mica, Zinc Oxide" has no unknown entry and no flag, so both pigments look certain. The ticket says that it needn't be a mark, but it's now recognized as the heading. In "Aqua, May contain-⏎Mica, Zinc Oxide", Mica isn't flagged.
4. **A hyphen between two names, at a line's end, hides a broken name beside it.** With both names known as one ingredient, "Aqua, Tita-⏎nium Dioxide-⏎CI 77891" has an unknown entry. Either break alone is fine.
5. **The older limits still give a wrong answer with no warning,** as README.md or NOTES.md says:
   - "Lanolin. Alcohol" and "Lanolin [+/- Alcohol]" are Lanolin Alcohol, and so are the last two lines of "Aqua - 70%⏎Lanolin⏎Alcohol".
   - "(±)-Limonene, Aqua, Mica" flags all three, and "Peut contenir: Mica" flags nothing.
   - "(-)-Limonene" is (+)-Limonene, "Retinol .5%" is Retinol 5%, "Ceramide 3-5%" is Ceramide 3, and "Ⓐⓠⓤⓐ" is dropped.
