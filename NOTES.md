# Notes

## Rules that always hold
1. A word counts as known only when its dictionary form and all its grammar have been taught, and
   then it always does.
2. A passage's footnotes list exactly its unknown words, once each. That's once for each dictionary
   form and set of topics, whichever of their names the tags use, and however the topics are ordered
   or repeated. So ὁ, τοῦ and τῷ get three footnotes, since a beginner may not see that they're one
   word, and οὐ and οὐκ share one.
3. A passage's first lesson is never out of date. Its words are all known from that lesson on, and at
   no lesson before it.
4. Moving a topic or a word earlier never makes any passage become readable later.
5. The suitable passages are exactly those that need no more footnotes than the teacher allows.
   A passage is *readable* only when it needs none.
6. The most useful word is the dictionary form that would make the most passages suitable, if it alone
   were added to the lesson. That's the one that's suggested.
7. A call that's refused changes nothing, and says why.
8. No passage, name, lesson or number ends the caller's program, as long as there's memory for it.
9. The invisible characters that README.md lists never change an answer, wherever they are in a name.
   Nor does which white space parts its words, or how much of it. No other character is ignored.
10. The reasons for a refusal keep their names and numbers in C, so a new one goes last.
11. A sheet reports each of its lesson's items exactly once: under the first passage that practises it,
    or as unpractised if none on the sheet does.
12. Every passage that the library adds to a sheet is eligible, fits, and practises something new. It
    stops only when no such passage is left.
13. Assigning and unassigning change no first lesson, footnote, suitable passage or next word. The list
    of assignments is never out of date.
14. A rename only changes a label. It moves nothing in the plan, and changes no passage's first lesson,
    number of footnotes or assignment. Swapping its names straight away undoes it, and every answer is
    then as it was, for later passages too.
15. Two passages that came with the same tags always have the same first lesson and footnotes, whatever
    was renamed between adding them.

## Other rules
- Names are UTF-8. They're compared in Unicode NFC, without the white space around them. Accents,
  breathings and capitals matter, so τίς isn't τις. Homographs need names of their own.
- White space is Unicode's 25 White_Space characters, so it includes tabs and line breaks.
- Raised numbers are kept too, so δέω² isn't δέω2.
- A zero-width space doesn't separate words, so οὐ and μή with one between them are οὐμή.
- A word and a topic with the same name are different things.
- Any 64-bit whole number is a lesson, and what a lesson teaches counts as known in that lesson.
- `max_footnotes` has no sign, so C turns -1 into a limit that every passage meets.
- A word may have no grammar.
- If several words of a passage have a bad tag, the refusal points to the first of them.
- A word or a topic is in at most one lesson, so teaching it again moves it.
- A word that's planned for a later lesson can be suggested. So can one that opens no passage yet, if
  no other does, even if its grammar hasn't been taught. A topic is never suggested.
- A passage can't be removed, or changed other than by renaming an item, and nothing is saved. The
  caller builds a new course from its own texts, and repeats its renames at the same points among them.
- A passage is assigned to one lesson at most, so assigning it again replaces its lesson and allowance.
  It needn't be suitable, and it stays assigned whatever happens to the plan.
- A passage's own allowance only says whether it's within it in the list of assignments. A sheet
  doesn't use it.
- A passage that's assigned to any lesson, earlier or later, is never added to another lesson's sheet,
  and isn't counted for an unpractised item. So unassigning it can help where that count is 0.
- That count includes the eligible passages that don't fit.
- A sheet's two lengths are 64-bit numbers with no sign. So C turns -1 into a greatest total that every
  sheet meets, or a least length that no passage does. A greatest total of 0 means 0.
- A former name isn't in use, even if a passage came with it. If it's then taught, that's a different
  item, and renaming back is refused while that's in use.
