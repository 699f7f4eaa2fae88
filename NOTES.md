# Notes

## Open questions for the owner
1. **How do the writers mark a field as restricted?** The spec doesn't say. Here it's a `!` on the tag, as in `\ge!`, or a tag that's declared `restricted`. A mark on a line of its own was ruled out, because the program would have to infer which field it meant.
2. **What if an unrestricted line uses a restricted word?** The safer reading is taken: that line is flagged and left out too. Only the restricted headwords and forms as they were entered are recognized, so an inflection that nobody entered gets through. So does a spelling that's also entered without a restriction, since two words can be spelled alike.
3. **When could an example belong to two meanings?** Here, when it follows meanings that are listed with nothing between them, when it comes before the meanings, or when a line of the whole entry has cut it off from them. Any other example belongs to the meaning above it.
4. **Are capitals a different spelling?** Here they aren't, so a word that begins a sentence matches its entry. Accents and tone marks do count.
5. **Are lessons always numbered?** Here they're whole numbers, taught in rising order.

## Rules that must always hold
1. Nothing that we restricted, and nothing beneath it, ever shows in a glossary.
2. Our spellings come out exactly as we typed them, and our files are never changed.
3. An example that could belong to two meanings is flagged, and never given to one of them.
4. Each lesson's glossary has all of that lesson's meanings, in our own syllabary order.
5. A word counts as taught only if we entered that very form, in this lesson or an earlier one.
6. A cross-reference that leads nowhere is reported.
