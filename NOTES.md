# Notes

## Rules that always hold
1. A word counts as known only when its dictionary form and all its grammar have been taught, and
   then it always does.
2. A passage's footnotes list exactly its unknown words, once each. That's once for each dictionary
   form and set of topics, whichever of their names the tags use, and however the topics are ordered
   or repeated. So ὁ, τοῦ and τῷ get three footnotes, since a beginner may not see that they're one
   word, and οὐ and οὐκ share one.
3. A passage's first lesson is never out of date. Its words are all known from that lesson on, and at
   no lesson before it.
4. Moving a topic or a word earlier never makes any passage become readable later.
5. The suitable passages are exactly those that need no more footnotes than the teacher allows.
   A passage is *readable* only when it needs none.
6. The most useful word is the dictionary form that would make the most passages suitable, if it alone
   were added to the lesson. That's the one that's suggested.
7. A call that's refused changes nothing, and says why.
8. No passage, name, lesson or number ends the caller's program, as long as there's memory for it.
9. The invisible characters that README.md lists never change an answer, wherever they are in a name.
   Nor does which white space parts its words, or how much of it. No other character is ignored.
10. The reasons for a refusal keep their names and numbers in C, so a new one goes last.
11. A sheet reports each of its lesson's items exactly once: under the first passage that practises it,
    or as unpractised if none on the sheet does.
12. Every passage that the library adds to a sheet is eligible, fits, and practises something new. It
    stops only when no such passage is left.
13. Assigning and unassigning change no first lesson, footnote, suitable passage or next word. The list
    of assignments is never out of date.
14. A rename only changes a label. It moves nothing in the plan, and changes no passage's first lesson,
    number of footnotes or assignment. Swapping its names straight away undoes it, and every answer is
    then as it was, for later passages too.
15. Two passages that came with the same tags always have the same first lesson and footnotes, whatever
    was renamed between adding them.

## Other rules
- White space is Unicode's 25 White_Space characters, so it includes line breaks.
- If several words of a passage have a bad tag, the refusal points to the first of them.
- A word that's planned for a later lesson can be suggested.
- An assigned passage needn't be suitable, and it stays assigned whatever happens to the plan.
- A passage's own allowance only says whether it's within it in the list of assignments. A sheet
  doesn't use it.
- Teaching a former name makes a different item, and renaming back is refused while that's in use.
