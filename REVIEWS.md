# Reviews

## 2027-01-07, at 6061b43
**No bug was found.**

### What was tried
All of it went through the C interface of a release build.
- 3 million random calls on about 10,000 courses agreed with a new model, written apart from the
  project's own. They mixed every call, with many ties, renames onto used and freed names, bad names,
  and the least and greatest lessons, limits and passage numbers.
- 470,000 names were read as Python's UTF-8 and NFC read them, and the name that came back taught the
  same word. They included every character of Unicode 14 that isn't private, each Greek letter with
  pairs of accents, long runs of accents, and broken UTF-8.
- Valgrind found no leak or race with null and empty arguments, a result passed back to `rename`, a
  result that outlives its course, two courses, a moved course, four readers, a bad `kind` for
  `rename`, or a `readiness_Heap` that ran out at 708 different limits. Both of README.md's programs
  print what it says.
- Corpora of 138,000 to 3 million words, cut into passages of one word up to a whole corpus. Only a
  sheet was ever slow, and only with a whole vocabulary in one lesson and no limit on length: under
  1 s at New Testament size, 3.5 s for 17,000 items on 750,000 words, and 82 s for 50,000 on
  3 million. No real lesson is like that.

### For the owner to decide
These follow the tickets or NOTES.md, so they aren't bugs, but each could hurt a teacher. The first
three start from one passage, γίγνομαι (aor), with γίγνομαι in lesson 1 and aor in lesson 2.

1. **A passage that's added after a rename splits the item, and the two can't be joined.** Rename aor
   to "simple past", and add the same passage again from her unedited corpus. It's accepted with no
   warning. The first copy is readable at lesson 2, and the second has no first lesson, with a
   footnote for aor. Repeating the rename and renaming back are both refused as `name_in_use`. If she
   teaches aor too, the sheet practises one topic under two names, and moving one leaves the other
   behind. A course that's built again with its renames last gives both copies lesson 2. For now, the C
   program has to apply her renames to each new passage's tags. Should there be a call to merge two
   items? This bears on the open question in NOTES.md.
2. **A rename's 0 doesn't say whether anything was renamed, so undoing it can rename another item.**
   Renaming the unused name γινομαι to γίγνομαι succeeds with 0, as renaming a word that's only in a
   lesson does. An undo that swaps the two names then returns 1, and the real γίγνομαι is now γινομαι
   in the footnotes. Should the answer say that the old name wasn't in use?
3. **Trying the textbook's spelling first blocks the rename.** Teaching γίνομαι returns 0, and renaming
   γίγνομαι to it is then refused as `name_in_use`, though no passage has it. It works once she
   unteaches γίνομαι. This is the open question in NOTES.md.
4. **White space inside a name has to match exactly.** Renaming invites names of several words. After
   a rename to "simple past", teaching it with a no-break space or two spaces, as pasted from a
   textbook, makes a second topic and leaves the real one where it was. The only sign is the count
   of 0. Should any run of white space inside a name count as one space?
5. **The next word can be one that helps nobody.** With one passage, λύω (aor), and nothing taught,
   λύω is suggested, though it opens no passage and removes no footnote. Once it's taught there's no
   suggestion, and the passage is still unreadable. Should a topic ever be suggested?

### What's called proved
One slip gets past the proofs. A sheet's main claims and its code both get the teacher's lesson and
limits from `Course.setting`. In a scratch copy where that passed on a least length of 0, and in one
where it passed on a greatest total of 0, `stet prove` still passed. The tests caught both, and the
committed code is right.
