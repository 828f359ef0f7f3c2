# Greek Reading Readiness Index
This library helps a teacher get her students reading real Greek as early as possible. Her course
program, which is written in C, keeps the texts and gives the library the words of each passage. As she
arranges vocabulary and grammar into lessons, the library says when each passage can be read, which of
its words need explaining, and which word to teach next. It also chooses a page of reading for each
lesson, remembers which passages she has assigned, and lets her rename things to match her textbook.

## Terms
- Each word of a passage comes with *tags*. One names its *dictionary form*, such as ἀρχή for ἀρχῇ, and
  any others name its grammar *topics*, such as dative. An *item* is a dictionary form or a topic.
- A *lesson* is any 64-bit whole number, and each item is in one lesson at most. A word is *known* once
  its dictionary form and all its topics have been taught, in that lesson or an earlier one.
- Each different word of a passage that isn't known needs a *footnote*, to tell students what's new in it.
- A passage is *readable* at a lesson where it needs no footnotes. The earliest is its *first lesson*.
- An *allowance* is the most footnotes that the teacher will accept in a passage, which the calls take
  as `max_footnotes`. A passage is *suitable* at a lesson if it needs no more than that.

## An example
This program adds the passage ἐν ἀρχῇ, plans three lessons, and asks how the passage stands at lesson 1.
Save it as example.c, in this folder.
```c
#include <stdio.h>
#include <string.h>
#include "readiness.h"

static readiness_Bytes bytes(const char *text) {
  return (readiness_Bytes){(const uint8_t *)text, strlen(text)};
}

static bool teach(readiness_Course *course, readiness_Kind kind, const char *name, int lesson) {
  return readiness_Course_teach(course, kind, bytes(name), lesson).kind == readiness_IntOrBadName_ok;
}

int main(void) {
  readiness_Course course;
  readiness_Course_new(&course);

  readiness_Bytes dative = bytes("dative");
  readiness_TaggedWord words[] = {
    {.dictionary_form = bytes("ἐν")},
    {.dictionary_form = bytes("ἀρχή"), .grammar = {&dative, 1}},
  };
  readiness_IntOrBadPassage passage = readiness_Course_add_passage(&course, (readiness_TaggedWordSlice){words, 2});
  if (passage.kind != readiness_IntOrBadPassage_ok) return 1;

  if (!teach(&course, readiness_Kind_topic, "dative", 1) ||
      !teach(&course, readiness_Kind_word, "ἐν", 1) ||
      !teach(&course, readiness_Kind_word, "ἀρχή", 3)) return 1;

  readiness_IntOrNoneOrNoSuchPassage first = readiness_Course_first_lesson(&course, passage.ok);
  if (first.kind == readiness_IntOrNoneOrNoSuchPassage_ok && first.ok.is_some) {
    printf("Readable at lesson %lld\n", (long long)first.ok.value);
  }

  readiness_ReadingList suitable = readiness_Course_suitable_passages(&course, 1, 1);
  printf("Suitable at lesson 1, with one footnote allowed: %zu passage\n", suitable.size);
  readiness_drop_ReadingList(&suitable);

  readiness_FootnoteListOrNoSuchPassage notes = readiness_Course_footnotes(&course, passage.ok, 1);
  if (notes.kind != readiness_FootnoteListOrNoSuchPassage_ok) return 1;
  for (size_t i = 0; i < notes.ok.size; i++) {
    readiness_Text name = notes.ok.data[i].dictionary_form;
    printf("Footnote: %.*s\n", (int)name.size, name.data);
  }
  readiness_drop_FootnoteList(&notes.ok);

  readiness_SuggestionOrNone next = readiness_Course_next_word(&course, 1, 0);
  if (next.is_some) {
    printf("Teach next: %.*s\n", (int)next.value.dictionary_form.size, next.value.dictionary_form.data);
  }
  readiness_drop_SuggestionOrNone(&next);

  readiness_drop_Course(&course);
}
```
These commands build the library, and then compile and run the program. The first one also runs the
proofs, which takes a few minutes the first time.
```sh
stet release readiness.stet --lib c -o out
cc -O2 -iquote out example.c out/readiness_rt.c out/libreadiness.a -pthread -o out/example
out/example
```
It prints this:
```text
Readable at lesson 3
Suitable at lesson 1, with one footnote allowed: 1 passage
Footnote: ἀρχή
Teach next: ἀρχή
```
[hosts/c/course.c](hosts/c/course.c) is a fuller course program to start from. It compiles the same
way, and [course.expected](hosts/c/course.expected) is what it prints.

## What to watch for
- **Teaching a word again moves it.** If λόγος is in lesson 1, and you teach it in lesson 20 for
  revision, it's then unknown until lesson 20. Your program has to keep each item's earliest lesson.
- **A passage can't be corrected or withdrawn,** except by building the course again. Assigning a
  wrongly tagged passage to an unused lesson keeps it off the other lessons' reading sheets, but it's
  still listed as suitable.
- **Passages that overlap can share a reading sheet.** The library has no texts, so it can't tell that a
  verse is part of a paragraph, or that a passage was added twice.
- **In C, an allowance or a sheet's greatest total of -1 becomes no limit,** since those numbers have no
  sign. So if you pass the room that's left on a page, don't let it go below 0, which means no room. A
  least length of -1 becomes one that no passage meets.
- **A suggested word may open no passage, and a topic is never suggested.** If the only passage is an
  aorist of λύω, then λύω is suggested, though teaching it makes nothing suitable. After that there's no
  suggestion, and the passage still isn't readable. So look at a suggestion's counts, and at the new
  grammar in the footnotes.
- **Nothing is saved.** Your program builds each course from its own texts, and has to repeat any
  renames at the same points among its passages.

## The calls
Each call's name begins with `readiness_Course_`, and out/readiness.h has the details. A `kind` is
`readiness_Kind_word` for a dictionary form, or `readiness_Kind_topic`.

| Call | What it does | Free the result with |
|-|-|-|
| `new` | Makes an empty course | `readiness_drop_Course` |
| `add_passage(words)` | Adds a passage, and returns its number, counted from 0 | |
| `teach(kind, name, lesson)` | Puts a word or a topic in a lesson, or moves it there. Returns how many passages have it, so 0 may mean a misspelling | |
| `unteach(kind, name)` | Takes it out of its lesson | |
| `rename(kind, old_name, new_name)` | Gives a word or a topic a new name. Returns how many passages have it | |
| `first_lesson(passage)` | Returns the first lesson at which a passage needs no footnotes, if there is one | |
| `suitable_passages(lesson, max_footnotes)` | Returns the suitable passages, with the fewest footnotes first | `readiness_drop_ReadingList` |
| `footnotes(passage, lesson)` | Returns where each unknown word first occurs, and what's new in it | `readiness_drop_FootnoteList`, on its `ok` if it succeeded |
| `next_word(lesson, max_footnotes)` | Returns the untaught word that would make the most passages suitable | `readiness_drop_SuggestionOrNone` |
| `assign(passage, lesson, max_footnotes)` | Assigns a passage to a lesson with an allowance, in place of any that it had. Returns how many footnotes it needs there | |
| `unassign(passage)` | Takes it out of its lesson, if it's assigned to one | |
| `assigned_readings()` | Returns every assignment, by lesson and then passage, with the footnotes that it needs now and whether that's within its allowance | `readiness_drop_AssignedReadingList` |
| `reading_sheet(lesson, max_footnotes, min_length, max_total_length)` | Returns a page of passages that practise what the lesson teaches | `readiness_drop_Sheet` |

A suggestion comes with three counts: the passages that the word would *open* by making them suitable,
the footnotes that it would remove, and the passages that have it. Words are compared on those in that
order, and a tie goes to the one that comes first in the passages.

A bad name, an empty passage and an unknown passage number come back as failures.

## Names
Names are UTF-8, and are compared in Unicode's standard form, NFC, so it doesn't matter how an accent is
encoded. Accents, breathings and capitals do matter, so τίς isn't τις. A word and a topic with the same
name are different items, but two words that are spelled alike need names of their own, such as δέω
and δέω².

These invisible characters are ignored wherever they are in a name, and names in results have none
of them: U+00AD, U+200B to U+200F, U+202A to U+202E, U+2060, U+2066 to U+2069, and U+FEFF. Once they're
gone, white space around a name is dropped, and any run of it inside counts as one ordinary space, which
is how results show it. So a no-break space or a tab is as good as a space, but a zero-width space
isn't, and οὐ μή isn't οὐμή. Other look-alikes stay different names, so lunate ϲ isn't ς, ϐ isn't β,
δέω² isn't δέω2, and a Latin o isn't an omicron.

A bad name is refused with the first of these reasons that's true of it.
1. `not_utf8` means that it isn't UTF-8.
2. `zero_byte` means that it has a zero byte, so its size is wrong. Pass `strlen` and not `sizeof`.
3. `blank` means that it has nothing but invisible characters and white space.

## Renaming
A rename only changes a label. Every passage and lesson that had the old name has the new one, and
later answers show it and are sorted by it. Both names are read like any other.

A name that an accepted passage came with means the same item in every later passage, whatever that
item is now called, so the corpus needs no editing. Any other name in a passage means the item that has
it now, or else a new one. Teaching, unteaching and renaming go by present names only, so a former name
is free to be taught or given to another item.

**Once a passage has come with a name, no later passage can use it for another item.** If aor is
renamed to past, and then impf to aor, a passage's aor still means the topic that's now called past.

A name is *in use* if a passage or a lesson has an item of that kind with that present name. The first
row that fits says what happens.

| If | Then |
|-|-|
| The old name is bad | It's refused as `bad_old_name`, with the reason |
| The new name is bad | It's refused as `bad_new_name`, with the reason |
| The old name isn't in use | It's refused as `old_name_not_in_use` |
| They're the same name | Nothing changes, and it returns how many passages have it |
| The new name is in use | It's refused as `name_in_use`, since two items are never merged |
| Otherwise | The item is renamed, and it returns how many passages have it, which may be 0 |

To free a name that's in use, rename the item that has it, or unteach it if it's in no passage.

## Reading sheets
A *sheet* is a page of passages that practise a lesson's items, which are those that are in exactly
that lesson. A passage *practises* an item if one of its words has it, and that word needs no footnote.
A passage's *length* counts all of its words, repeats too.

1. A sheet starts with the passages that are assigned to its lesson, by number. They're always on it,
   whatever their footnotes or length, and count toward its total and its practice.
2. A passage is *eligible* if it's assigned to no lesson, needs at most `max_footnotes`, and has at
   least `min_length` words. It *fits* if it leaves the total within `max_total_length`. For no limit,
   pass `UINT64_MAX`.
3. Of the eligible passages that fit, the library adds the one that practises the most items that the
   sheet doesn't yet. A tie goes to the fewest footnotes, then the shortest, then the lowest number.
4. It repeats that until none of them would practise another item.

The answer has the passages in that order, each with the items that it's the first to practise, and
the total length. It also has the items that are left unpractised, each with the number of eligible
passages that practise it, whether or not they fit. So 0 means that a longer sheet won't help, though
unassigning a passage might. Lists of items have words before topics, each sorted by their bytes.
Asking for a sheet assigns nothing.

## Memory, threads and speed
The library copies what it needs from your arguments. Texts in results have a size, and no zero byte at
the end. Several threads may read a course at once, but a call that changes it needs it alone.

Running out of memory, or passing a `kind` that isn't one of the two, ends the process. To carry on
instead, write `readiness_TRY(NULL, call)`, which gives `readiness_RETURNED` unless the call stopped.
A call that stops leaks the memory that it held.
- If it was `add_passage`, `teach`, `unteach`, `rename`, `assign` or `unassign`, the course is lost.
  Don't use it or free it, and build a new one.
- After any other call, the course is still good.

To avoid that leak, pass a `readiness_Heap` in place of `NULL`, but read its rules in
out/readiness_rt.h first. Every call that makes, changes or frees the course then needs that same
heap, and so does freeing a result that was made with it. Mixing them corrupts memory. A heap serves
one call at a time, and a stop loses everything in it.

With 138,000 made-up words in 8,000 passages, which is about the size of the New Testament, loading
took 0.2 s and 25 MB. Moving the commonest topic took 1 ms, and the slowest question other than a
sheet took 7 ms. With every passage eligible and no limit on length, a sheet took 8 ms for 20 items,
and about 0.1 s for 1,000. Renaming all 5,440 items, one at a time, took 3 ms.

## What's proved
Stet's prover shows that these hold for passages, names and lessons of any size.

**Passages and names**
- A passage keeps all of the caller's words, each with exactly the dictionary form and topics that it
  was given. No later call changes them, except that `rename` changes their names.
- A name that an accepted passage came with means the same item in every later passage. Any other name
  in a passage means the item that has it now, or else a new one.
- Two passages that came with the same tags have the same first lesson and footnotes, whatever calls
  came between them or after them.
- A name loses the listed invisible characters, each run of white space becomes one space, and then
  the white space around it goes. The rest is kept, in Unicode's standard form, NFC.
- Two UTF-8 names mean the same thing, or get the same refusal, if they differ only in those invisible
  characters, or in which white space parts their words and how much of it.

**Lessons and footnotes**
- A word counts as known exactly when its dictionary form and all its grammar have been taught.
- A passage's footnotes point to exactly its unknown words, once each, where each first occurs. A
  dictionary form that comes again with different grammar counts as another word.
- A footnote names its word's dictionary form, says truly whether that's new, and lists exactly the
  word's untaught topics, once each and in order. It always has something new in it.
- After any change, each passage is readable from its first lesson on, and at no lesson before it.
- Teaching or unteaching one thing moves nothing else, and returns how many passages have it.
- Moving a topic or a word earlier never makes any passage become readable later, or any known word
  unknown.

**Suitable passages and the next word**
- A passage is listed as suitable exactly when it needs no more footnotes than are allowed. It's
  listed once, with the right count. The fewest footnotes come first, and then the lowest numbers.
- A word is suggested as long as any passage has an untaught dictionary form, and it's one of those.
- A suggestion's three counts are right: the passages that it would make suitable, the footnotes that
  it would remove, and the passages that have it. No word beats it on those, taken in that order.
- Putting the suggested word in that lesson makes as many more passages suitable as was promised.

**Renaming**
- A rename gives the new name the old one's lesson and passages, and leaves the old name with none.
  Every other name keeps its own, and the count that's returned is right.
- It changes no passage's first lesson, number of footnotes or assignment.
- Any rename that's accepted can be undone straight away by swapping its names. Every answer is then
  as it was, and each name in a later passage means what it would have.

**Assignments**
- Assigning or unassigning a passage changes only its own assignment, and no first lesson, footnote,
  suitable passage or next word. No other call changes an assignment.
- `assign` returns how many footnotes the passage needs in that lesson.
- The list of assignments has each of them once, in order, with the footnotes that it needs as the
  lessons stand, and says truly whether that's within its allowance.

**Sheets,** for the lesson and the three limits just as the caller gives them
- No passage is on a sheet twice, and none is assigned to another lesson.
- A passage that the library adds needs no more footnotes than are allowed, and has at least the least
  length. If it adds any, the total is within the greatest length.
- A sheet reports each of its lesson's items exactly once: under the first passage that practises it,
  or else as unpractised. It reports no other item. Its lists of items are in order, and its counts
  and total length are right.
- A sheet follows the four steps under "Reading sheets", ties included. The library always stops, and
  only when no eligible passage that fits would practise another item.

**Refusals and panics**
- A call is refused for just these reasons, and always for them: a name that isn't UTF-8, has a zero
  byte or is blank, an empty passage, an unknown passage number, or a rename whose old name isn't in
  use or that would merge two items.
- A refused call changes nothing, and gives a true reason. If both of a rename's names are bad, it
  blames the old one.
- No passage, name, lesson or number makes a call panic, which would end the C program. That includes
  reading outside a list. The exceptions are the run-time checks below.

The proofs don't cover running out of memory. They rely on Stet's own libraries for sorting, and for
what UTF-8, white space and NFC are. They stop at the C interface, and assume that the C program
passes true sizes and follows the rules above.

## What's checked at run time
The library checks these as it runs, and the call stops if one is false.
- That the next word's three counts and a sheet's total length don't overflow, which would take more
  words than fit in memory.
- That a `kind` from C is one of the two.

## What's only tested
These have tests but no proof.
- That the last tie for the next word goes to the one that comes first in the passages.
- That a name from a footnote or a suggestion means the same thing when it's passed back to `teach`
  or `rename`.
- Which Greek spellings NFC makes the same, and which it keeps apart.
- That NFC never puts an invisible character or other white space back into a name.
- That the white space that's dropped around a name is the same characters as inside it.
- That at New Testament size, a sheet takes under 0.1 s for 20 items and under 2 s for 1,000.
- That the calls work from C. test/hosts.sh runs the example above and the programs in hosts/c. They
  include four threads that read at once, and inside `readiness_TRY`, a bad `kind` and a lack of
  memory at each allocation of each call on a small course. If valgrind is installed, it looks for
  leaks and races.

tests/model.tests also compares every call with a slow model, on random courses whose names have
invisible characters and odd white space in them.
