# Reviews
The owner has since settled cases 1 to 4 below, and the slip under "What's called proved" is mended.
Case 3 stays as it is. Cases 5 to 9 are still open.

## 2027-01-07, at 6061b43
**No bug was found.**

### What was tried
All of it went through the C interface of a release build.
- 3 million random calls on about 10,000 courses agreed with a new model, written apart from the
  project's own. They mixed every call, with many ties, renames onto used and freed names, bad names,
  and the least and greatest lessons, limits and passage numbers.
- 470,000 names were read as Python's UTF-8 and NFC read them, and the name that came back taught the
  same word. They included every character of Unicode 14 that isn't private, each Greek letter with
  pairs of accents, long runs of accents, and broken UTF-8.
- Valgrind found no leak or race with null and empty arguments, a result passed back to `rename`, a
  result that outlives its course, two courses, a moved course, four readers, a bad `kind` for
  `rename`, or a `readiness_Heap` that ran out at 708 different limits. Both of README.md's programs
  print what it says.
- Corpora of 138,000 to 3 million words, cut into passages of one word up to a whole corpus. Only a
  sheet was ever slow, and only with a whole vocabulary in one lesson and no limit on length: under
  1 s at New Testament size, 3.5 s for 17,000 items on 750,000 words, and 82 s for 50,000 on
  3 million. No real lesson is like that.

### For the owner to decide
These follow the tickets or NOTES.md, so they aren't bugs, but each could hurt a teacher. The first
three start from one passage, γίγνομαι (aor), with γίγνομαι in lesson 1 and aor in lesson 2.

1. **A passage that's added after a rename splits the item, and the two can't be joined.** Rename aor
   to "simple past", and add the same passage again from her unedited corpus. It's accepted with no
   warning. The first copy is readable at lesson 2, and the second has no first lesson, with a
   footnote for aor. Repeating the rename and renaming back are both refused as `name_in_use`. If she
   teaches aor too, the sheet practises one topic under two names, and moving one leaves the other
   behind. A course that's built again with its renames last gives both copies lesson 2. For now, the C
   program has to apply her renames to each new passage's tags. Should there be a call to merge two
   items? This bears on the open question in NOTES.md.
2. **A rename's 0 doesn't say whether anything was renamed, so undoing it can rename another item.**
   Renaming the unused name γινομαι to γίγνομαι succeeds with 0, as renaming a word that's only in a
   lesson does. An undo that swaps the two names then returns 1, and the real γίγνομαι is now γινομαι
   in the footnotes. Should the answer say that the old name wasn't in use?
3. **Trying the textbook's spelling first blocks the rename.** Teaching γίνομαι returns 0, and renaming
   γίγνομαι to it is then refused as `name_in_use`, though no passage has it. It works once she
   unteaches γίνομαι. This is the open question in NOTES.md.
4. **White space inside a name has to match exactly.** Renaming invites names of several words. After
   a rename to "simple past", teaching it with a no-break space or two spaces, as pasted from a
   textbook, makes a second topic and leaves the real one where it was. The only sign is the count
   of 0. Should any run of white space inside a name count as one space?
5. **The next word can be one that helps nobody.** With one passage, λύω (aor), and nothing taught,
   λύω is suggested, though it opens no passage and removes no footnote. Once it's taught there's no
   suggestion, and the passage is still unreadable. Should a topic ever be suggested?

### What's called proved
One slip gets past the proofs. A sheet's main claims and its code both get the teacher's lesson and
limits from `Course.setting`. In a scratch copy where that passed on a least length of 0, and in one
where it passed on a greatest total of 0, `stet prove` still passed. The tests caught both, and the
committed code is right.

## 2027-01-07, a second review, at f9fc15f
**No bug was found.** It looked where the first one didn't, and left out what's called proved.

### What was tried
All of it went through the C interface of a release build.
- **Large courses.** 5.4 million calls on 266 courses agreed with a new model. They had up to 200,000
  words, 70,000 passages and 70 topics on a word, so ties and order were checked in long lists. Some
  had thousands of renames and unassignments in a row, names that shared their first 130 bytes, a
  `readiness_Heap`, or calls from a thread other than the one that made them.
- **Long names.** 217,000 names of up to 1,025 characters were read as Python reads them. Each had an
  invisible character, a space, an accent, a zero byte or broken UTF-8 at some position, and lay
  against a page that can't be read. A name of 2 million accents took 0.2 s.
- **Other ways to call it.** The answers were the same from C99, C++, `-O0`, `-flto`, a static
  program, a build without readiness_rt.c, a forked child, a thread with 80 KB of stack, and a course
  that was built before `main`. The address, undefined-behaviour and thread sanitizers reported
  nothing, though they don't see inside the library's archive.
- **Memory.** After each of 8,000 questions that ran out of memory in a heap of their own, the course
  still gave the same answer. Eight threads also did that at once. Five million rounds of renaming,
  assigning and unassigning used no more memory.
- **Passages that overlap or repeat,** at New Testament size: clauses, verses inside paragraphs,
  chapters and books, the whole text twice, and one verse 8,000 times. With these, or with words that
  are all equally common, a sheet took at most 0.04 s for 20 items and 1.1 s for 1,000. With every run
  of 12 words as a passage, which is 12 times the size, it took 0.2 s and 1.9 s.

### For the owner to decide
These follow the tickets or NOTES.md, so they aren't bugs, but each could hurt a teacher. They're
numbered on from the first review's five, which are still open.

6. **A word that's listed again for revision silently leaves its first lesson.** With one passage,
   λόγος, teach λόγος in lesson 1 and then in lesson 20, as a program would that loads a textbook's
   lists in order. Both calls return 1. The passage's first lesson is now 20, lesson 5 footnotes
   λόγος as a new word and suggests teaching it, and lesson 1's sheet doesn't mention it. For now,
   the C program has to keep each word's earliest lesson itself. Should `teach` say which lesson an
   item was in before?
7. **A passage with a wrong tag can't be withdrawn.** Add λύω with its topic aor left off, and then a
   corrected copy. Teach λύω in lesson 1 and aor in lesson 9. The wrong copy is suitable at lesson 1
   with no footnote, and is put on that lesson's sheet. Assigning it to a lesson that's never used
   keeps it off the real sheets, but it's still listed as suitable. The only cure is to build the
   course again. Should there be a call to replace or withdraw a passage?
8. **The same text can be handed out twice.** Add the verse ὁ λόγος and the paragraph ὁ λόγος σάρξ,
   teach all three words in lesson 1, and assign the verse to it. The sheet has the verse and then
   the paragraph that contains it. Likewise, if a passage is added twice and one copy is assigned to
   lesson 1, the other can go on lesson 2's sheet. The library has no texts, so it can't tell. Should
   README.md warn against passages that overlap?
9. **A limit that goes below 0 in C becomes no limit.** With only ὁ taught, ὁ λόγος σάρξ needs 2
   footnotes. With an allowance of -1 it's suitable, and once assigned it's within its allowance. A
   greatest total of 0 keeps it off the sheet, but -1 puts it on. So a program that passes the room
   that's left on a page gets an unlimited sheet once the page is overfull. NOTES.md says this, but
   README.md doesn't. Should it warn the C programmer?
