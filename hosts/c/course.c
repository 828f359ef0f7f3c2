// A small course program. It keeps the texts and prints them, and asks the library the rest.
#include "helpers.h"

enum { MAX_WORDS = 8, MAX_TOPICS = 5, MAX_FOOTNOTES = 1, MIN_LENGTH = 4, SHEET_LENGTH = 150 };

typedef struct { const char *text, *dictionary_form, *grammar[MAX_TOPICS]; } Word;
typedef struct { const char *reference; Word words[MAX_WORDS]; } Passage;
typedef struct { int lesson; readiness_Kind kind; const char *name; } Teaching;

// The library numbers passages in the order that they're added, so a number is an index here.
static const Passage passages[] = {
  {"John 1:1a", {
    {"Ἐν", "ἐν", {0}},
    {"ἀρχῇ", "ἀρχή", {"dative", "singular"}},
    {"ἦν", "εἰμί", {"imperfect", "singular"}},
    {"ὁ", "ὁ", {"nominative", "singular"}},
    {"λόγος", "λόγος", {"nominative", "singular"}},
  }},
  {"John 1:1c", {
    {"καὶ", "καί", {0}},
    {"θεὸς", "θεός", {"nominative", "singular"}},
    {"ἦν", "εἰμί", {"imperfect", "singular"}},
    {"ὁ", "ὁ", {"nominative", "singular"}},
    {"λόγος", "λόγος", {"nominative", "singular"}},
  }},
  {"1 John 4:8b", {
    {"ὁ", "ὁ", {"nominative", "singular"}},
    {"θεὸς", "θεός", {"nominative", "singular"}},
    {"ἀγάπη", "ἀγάπη", {"nominative", "singular"}},
    {"ἐστίν", "εἰμί", {"present", "singular"}},
  }},
  {"John 11:25a", {
    {"Ἐγώ", "ἐγώ", {"nominative", "singular"}},
    {"εἰμι", "εἰμί", {"present", "singular"}},
    {"ἡ", "ὁ", {"nominative", "singular"}},
    {"ἀνάστασις", "ἀνάστασις", {"nominative", "singular"}},
    {"καὶ", "καί", {0}},
    {"ἡ", "ὁ", {"nominative", "singular"}},
    {"ζωή", "ζωή", {"nominative", "singular"}},
  }},
};

static const Teaching plan[] = {
  {1, readiness_Kind_topic, "nominative"}, {1, readiness_Kind_topic, "singular"},
  {1, readiness_Kind_topic, "present"},    {1, readiness_Kind_word, "ὁ"},
  {1, readiness_Kind_word, "εἰμί"},        {1, readiness_Kind_word, "θεός"},
  {2, readiness_Kind_word, "καί"},         {2, readiness_Kind_word, "λόγος"},
  {2, readiness_Kind_word, "ἀγάπη"},       {2, readiness_Kind_word, "ἐγώ"},
  {3, readiness_Kind_topic, "dative"},     {3, readiness_Kind_word, "ἐν"},
  {3, readiness_Kind_word, "ἀρχή"},        {9, readiness_Kind_topic, "imperfect"},
};

static size_t count_words(const Passage *passage) {
  size_t count = 0;
  while (count < MAX_WORDS && passage->words[count].text) count++;
  return count;
}

static void add_passage(readiness_Course *course, const Passage *passage) {
  readiness_TaggedWord tagged[MAX_WORDS];
  readiness_Bytes grammar[MAX_WORDS][MAX_TOPICS];
  size_t word_count = count_words(passage);
  for (size_t i = 0; i < word_count; i++) {
    const Word *word = &passage->words[i];
    size_t topics = 0;
    for (; topics < MAX_TOPICS && word->grammar[topics]; topics++) grammar[i][topics] = bytes(word->grammar[topics]);
    tagged[i] = (readiness_TaggedWord){.dictionary_form = bytes(word->dictionary_form), .grammar = {grammar[i], topics}};
  }

  readiness_IntOrBadPassage added = readiness_Course_add_passage(course, (readiness_TaggedWordSlice){tagged, word_count});
  EXPECT(added.kind == readiness_IntOrBadPassage_ok);
}

static void teach(readiness_Course *course, Teaching teaching) {
  readiness_IntOrBadName uses = readiness_Course_teach(course, teaching.kind, bytes(teaching.name), teaching.lesson);
  EXPECT(uses.kind == readiness_IntOrBadName_ok);
  if (uses.ok == 0) fprintf(stderr, "No passage has %s. Is it misspelled?\n", teaching.name);
}

static void rename_item(readiness_Course *course, readiness_Kind kind, const char *old_name, const char *new_name) {
  readiness_IntOrBadRename uses = readiness_Course_rename(course, kind, bytes(old_name), bytes(new_name));
  if (uses.kind == readiness_IntOrBadRename_ok) {
    printf("\nRenamed %s to %s, in %lld passages\n", old_name, new_name, (long long)uses.ok);
  } else if (uses.failed.kind == readiness_BadRename_old_name_not_in_use) {
    printf("\nCan't rename %s, since no passage or lesson has it\n", old_name);
  } else {
    EXPECT(uses.failed.kind == readiness_BadRename_name_in_use);
    printf("\nCan't rename %s to %s, since that name is in use\n", old_name, new_name);
  }
}

static void print_first_lessons(const readiness_Course *course) {
  for (size_t i = 0; i < COUNT(passages); i++) {
    readiness_IntOrNoneOrNoSuchPassage first = readiness_Course_first_lesson(course, i);
    EXPECT(first.kind == readiness_IntOrNoneOrNoSuchPassage_ok);
    printf("  %-12s ", passages[i].reference);
    if (first.ok.is_some) printf("lesson %lld\n", (long long)first.ok.value);
    else puts("not in any lesson yet");
  }
}

// The library's texts have no zero byte at the end.
static void print_text(readiness_Text text) { fwrite(text.data, 1, text.size, stdout); }

static void print_passage(const readiness_Course *course, int64_t number, int lesson) {
  const Passage *passage = &passages[number];
  printf("  %-12s", passage->reference);
  for (size_t i = 0; i < count_words(passage); i++) printf(" %s", passage->words[i].text);
  putchar('\n');

  readiness_FootnoteListOrNoSuchPassage notes = readiness_Course_footnotes(course, number, lesson);
  EXPECT(notes.kind == readiness_FootnoteListOrNoSuchPassage_ok);
  for (size_t i = 0; i < notes.ok.size; i++) {
    const readiness_Footnote *note = &notes.ok.data[i];
    printf("    * %s: %s ", passage->words[note->position].text, note->is_new_word ? "new word" : "from");
    print_text(note->dictionary_form);
    for (size_t j = 0; j < note->new_grammar.size; j++) {
      printf(", ");
      print_text(note->new_grammar.data[j]);
    }
    putchar('\n');
  }
  readiness_drop_FootnoteList(&notes.ok);
}

static void print_lesson(const readiness_Course *course, int lesson) {
  printf("\nLesson %d, with at most %d footnote:\n", lesson, MAX_FOOTNOTES);
  readiness_ReadingList readings = readiness_Course_suitable_passages(course, lesson, MAX_FOOTNOTES);
  for (size_t i = 0; i < readings.size; i++) print_passage(course, readings.data[i].passage, lesson);
  readiness_drop_ReadingList(&readings);

  readiness_SuggestionOrNone next = readiness_Course_next_word(course, lesson, MAX_FOOTNOTES);
  if (next.is_some) {
    printf("  Teach next: ");
    print_text(next.value.dictionary_form);
    printf(", which opens %lld more\n", (long long)next.value.gain.passages_opened);
  }
  readiness_drop_SuggestionOrNone(&next);
}

static void print_sheet(const readiness_Course *course, int lesson) {
  readiness_Sheet sheet = readiness_Course_reading_sheet(course, lesson, MAX_FOOTNOTES, MIN_LENGTH, SHEET_LENGTH);
  printf("\nThe sheet for lesson %d, with %lld words:\n", lesson, (long long)sheet.total_length);
  for (size_t i = 0; i < sheet.passages.size; i++) {
    const readiness_SheetPassage *entry = &sheet.passages.data[i];
    print_passage(course, entry->passage, lesson);
    printf("    %s", entry->is_assigned ? "Assigned" : "Suggested");
    for (size_t j = 0; j < entry->new_items.size; j++) {
      printf(j == 0 ? ", and practises " : ", ");
      print_text(entry->new_items.data[j].name);
    }
    putchar('\n');
  }

  for (size_t i = 0; i < sheet.unpractised.size; i++) {
    const readiness_UnpractisedItem *left = &sheet.unpractised.data[i];
    printf("  Not practised: ");
    print_text(left->item.name);
    printf(", which %lld eligible passages would practise\n", (long long)left->eligible_passages);
  }
  readiness_drop_Sheet(&sheet);
}

static void print_assignments(const readiness_Course *course) {
  readiness_AssignedReadingList list = readiness_Course_assigned_readings(course);
  for (size_t i = 0; i < list.size; i++) {
    const readiness_AssignedReading *reading = &list.data[i];
    printf("  %-12s lesson %lld, footnotes %lld, %s its allowance\n", passages[reading->passage].reference,
           (long long)reading->lesson, (long long)reading->footnote_count,
           reading->is_within_allowance ? "within" : "over");
  }
  readiness_drop_AssignedReadingList(&list);
}

int main(void) {
  readiness_Course course;
  readiness_Course_new(&course);
  for (size_t i = 0; i < COUNT(passages); i++) add_passage(&course, &passages[i]);
  for (size_t i = 0; i < COUNT(plan); i++) teach(&course, plan[i]);

  puts("Readable with no footnotes:");
  print_first_lessons(&course);
  print_lesson(&course, 1);
  print_lesson(&course, 2);

  puts("\nWith the imperfect moved to lesson 2:");
  teach(&course, (Teaching){2, readiness_Kind_topic, "imperfect"});
  print_first_lessons(&course);

  puts("\nAssigned:");
  EXPECT(readiness_Course_assign(&course, 2, 2, 0).kind == readiness_IntOrNoSuchPassage_ok);
  print_assignments(&course);
  print_sheet(&course, 2);

  puts("\nAssigned, with ἀγάπη moved to lesson 3:");
  teach(&course, (Teaching){3, readiness_Kind_word, "ἀγάπη"});
  print_assignments(&course);

  rename_item(&course, readiness_Kind_topic, "imperfet", "past continuous");
  rename_item(&course, readiness_Kind_topic, "imperfect", "present");
  rename_item(&course, readiness_Kind_topic, "imperfect", "past continuous");
  print_passage(&course, 1, 1);

  readiness_drop_Course(&course);
}
