// Tests the library through its header, as a course program would call it.
#include <pthread.h>
#include "helpers.h"

enum { NEVER = -1 };

// A program that's already compiled knows the reasons by these numbers.
_Static_assert(readiness_BadName_not_utf8 == 0 && readiness_BadName_blank == 1 && readiness_BadName_zero_byte == 2,
               "a reason's number changed");
_Static_assert(readiness_BadRename_bad_old_name == 0 && readiness_BadRename_bad_new_name == 1 &&
               readiness_BadRename_name_in_use == 2 && readiness_BadRename_old_name_not_in_use == 3,
               "a reason's number changed");

static readiness_IntOrBadPassage add(readiness_Course *course, const readiness_TaggedWord *words, size_t count) {
  return readiness_Course_add_passage(course, (readiness_TaggedWordSlice){words, count});
}

static int64_t teach(readiness_Course *course, readiness_Kind kind, const char *name, int64_t lesson) {
  readiness_IntOrBadName passages = readiness_Course_teach(course, kind, bytes(name), lesson);
  EXPECT(passages.kind == readiness_IntOrBadName_ok);
  return passages.ok;
}

static int64_t first_lesson(const readiness_Course *course, int64_t passage) {
  readiness_IntOrNoneOrNoSuchPassage first = readiness_Course_first_lesson(course, passage);
  EXPECT(first.kind == readiness_IntOrNoneOrNoSuchPassage_ok);
  return first.ok.is_some ? first.ok.value : NEVER;
}

// Makes a course whose one passage is λόγος καὶ λόγου λόγος.
static void begin(readiness_Course *course) {
  readiness_Bytes nominative = bytes("nominative"), genitive = bytes("genitive");
  readiness_TaggedWord words[] = {
    {.dictionary_form = bytes("λόγος"), .grammar = {&nominative, 1}},
    {.dictionary_form = bytes("καί"), .grammar = {NULL, 0}},
    {.dictionary_form = bytes("λόγος"), .grammar = {&genitive, 1}},
    {.dictionary_form = bytes("λόγος"), .grammar = {&nominative, 1}},
  };

  readiness_Course_new(course);
  readiness_IntOrBadPassage added = add(course, words, COUNT(words));
  EXPECT(added.kind == readiness_IntOrBadPassage_ok && added.ok == 0);
}

static void first_lesson_follows_the_plan(readiness_Course *course) {
  EXPECT(teach(course, readiness_Kind_word, "λόγος", 1) == 1);
  teach(course, readiness_Kind_word, "καί", 2);
  teach(course, readiness_Kind_topic, "nominative", 1);
  EXPECT(first_lesson(course, 0) == NEVER);

  teach(course, readiness_Kind_topic, "genitive", 7);
  EXPECT(first_lesson(course, 0) == 7);
  teach(course, readiness_Kind_topic, "genitive", 1);
  EXPECT(first_lesson(course, 0) == 2);

  EXPECT(readiness_Course_unteach(course, readiness_Kind_word, bytes("καί")).kind == readiness_IntOrBadName_ok);
  EXPECT(first_lesson(course, 0) == NEVER);
}

static bool is_text(readiness_Text text, const char *expected) {
  return text.size == strlen(expected) && memcmp(text.data, expected, text.size) == 0;
}

static void footnotes_say_what_is_missing(readiness_Course *course) {
  teach(course, readiness_Kind_word, "λόγος", 1);
  teach(course, readiness_Kind_topic, "genitive", 1);
  readiness_FootnoteListOrNoSuchPassage notes = readiness_Course_footnotes(course, 0, 1);
  EXPECT(notes.kind == readiness_FootnoteListOrNoSuchPassage_ok && notes.ok.size == 2);

  const readiness_Footnote *logos = &notes.ok.data[0], *kai = &notes.ok.data[1];
  EXPECT(logos->position == 0 && is_text(logos->dictionary_form, "λόγος") && !logos->is_new_word);
  EXPECT(logos->new_grammar.size == 1 && is_text(logos->new_grammar.data[0], "nominative"));
  EXPECT(kai->position == 1 && kai->is_new_word && kai->new_grammar.size == 0);
  readiness_drop_FootnoteList(&notes.ok);

  EXPECT(readiness_Course_footnotes(course, -1, 1).kind == readiness_FootnoteListOrNoSuchPassage_failed);
}

static void a_passage_suits_a_large_enough_allowance(readiness_Course *course) {
  readiness_ReadingList readings = readiness_Course_suitable_passages(course, 1, 2);
  EXPECT(readings.size == 0);
  readiness_drop_ReadingList(&readings);

  readings = readiness_Course_suitable_passages(course, 1, 3);
  EXPECT(readings.size == 1 && readings.data[0].passage == 0 && readings.data[0].footnote_count == 3);
  readiness_drop_ReadingList(&readings);
}

static void words_are_suggested_until_all_are_taught(readiness_Course *course) {
  teach(course, readiness_Kind_topic, "nominative", 1);
  teach(course, readiness_Kind_topic, "genitive", 1);
  readiness_SuggestionOrNone next = readiness_Course_next_word(course, 1, 1);
  EXPECT(next.is_some && is_text(next.value.dictionary_form, "λόγος"));
  EXPECT(next.value.gain.passages_opened == 1 && next.value.gain.footnotes_removed == 2);
  readiness_drop_SuggestionOrNone(&next);

  teach(course, readiness_Kind_word, "λόγος", 1);
  teach(course, readiness_Kind_word, "καί", 1);
  EXPECT(!readiness_Course_next_word(course, 1, 1).is_some);
}

static void assignments_follow_the_plan(readiness_Course *course) {
  readiness_IntOrNoSuchPassage needed = readiness_Course_assign(course, 0, 4, 2);
  EXPECT(needed.kind == readiness_IntOrNoSuchPassage_ok && needed.ok == 3);
  readiness_AssignedReadingList list = readiness_Course_assigned_readings(course);
  EXPECT(list.size == 1 && list.data[0].passage == 0 && list.data[0].lesson == 4 && list.data[0].max_footnotes == 2);
  EXPECT(list.data[0].footnote_count == 3 && !list.data[0].is_within_allowance);
  readiness_drop_AssignedReadingList(&list);

  teach(course, readiness_Kind_word, "καί", 4);
  list = readiness_Course_assigned_readings(course);
  EXPECT(list.size == 1 && list.data[0].footnote_count == 2 && list.data[0].is_within_allowance);
  readiness_drop_AssignedReadingList(&list);

  needed = readiness_Course_assign(course, 1, 4, 2);
  EXPECT(needed.kind == readiness_IntOrNoSuchPassage_failed && needed.failed.number == 1);
  readiness_NothingOrNoSuchPassage refused = readiness_Course_unassign(course, -1);
  EXPECT(refused.kind == readiness_NothingOrNoSuchPassage_failed && refused.failed.number == -1);

  EXPECT(readiness_Course_unassign(course, 0).kind == readiness_NothingOrNoSuchPassage_ok);
  list = readiness_Course_assigned_readings(course);
  EXPECT(list.size == 0);
  readiness_drop_AssignedReadingList(&list);
}

static bool is_item(readiness_Item item, readiness_Kind kind, const char *name) {
  return item.kind == kind && is_text(item.name, name);
}

static void a_sheet_reports_each_item(readiness_Course *course) {
  teach(course, readiness_Kind_word, "λόγος", 1);
  teach(course, readiness_Kind_word, "φῶς", 1);
  teach(course, readiness_Kind_topic, "genitive", 1);
  readiness_Sheet sheet = readiness_Course_reading_sheet(course, 1, 2, 4, -1);
  EXPECT(sheet.passages.size == 1 && sheet.total_length == 4 && sheet.unpractised.size == 1);

  const readiness_SheetPassage *entry = &sheet.passages.data[0];
  EXPECT(entry->passage == 0 && entry->footnote_count == 2 && !entry->is_assigned && entry->new_items.size == 2);
  EXPECT(is_item(entry->new_items.data[0], readiness_Kind_word, "λόγος"));
  EXPECT(is_item(entry->new_items.data[1], readiness_Kind_topic, "genitive"));
  EXPECT(is_item(sheet.unpractised.data[0].item, readiness_Kind_word, "φῶς"));
  EXPECT(sheet.unpractised.data[0].eligible_passages == 0);
  readiness_drop_Sheet(&sheet);

  sheet = readiness_Course_reading_sheet(course, 1, 2, 0, 3);
  EXPECT(sheet.passages.size == 0 && sheet.total_length == 0 && sheet.unpractised.size == 3);
  EXPECT(sheet.unpractised.data[0].eligible_passages == 1);
  readiness_drop_Sheet(&sheet);
}

static readiness_IntOrBadRename rename_word(readiness_Course *course, const char *old_name, const char *new_name) {
  return readiness_Course_rename(course, readiness_Kind_word, bytes(old_name), bytes(new_name));
}

static void a_rename_shows_in_later_results(readiness_Course *course) {
  readiness_FootnoteListOrNoSuchPassage before = readiness_Course_footnotes(course, 0, 1);
  char buffer[] = "λόγος, ὁ";
  readiness_IntOrBadRename renamed = rename_word(course, "λόγος", buffer);
  EXPECT(renamed.kind == readiness_IntOrBadRename_ok && renamed.ok == 1);
  memset(buffer, 'x', strlen(buffer));

  readiness_FootnoteListOrNoSuchPassage after = readiness_Course_footnotes(course, 0, 1);
  EXPECT(before.kind == readiness_FootnoteListOrNoSuchPassage_ok && is_text(before.ok.data[0].dictionary_form, "λόγος"));
  EXPECT(after.kind == readiness_FootnoteListOrNoSuchPassage_ok && is_text(after.ok.data[0].dictionary_form, "λόγος, ὁ"));
  readiness_drop_FootnoteList(&before.ok);
  readiness_drop_FootnoteList(&after.ok);
}

static void a_later_passage_has_the_renamed_word(readiness_Course *course) {
  EXPECT(rename_word(course, "λόγος", "λόγος,\u00A0ὁ").kind == readiness_IntOrBadRename_ok);
  readiness_TaggedWord word = {.dictionary_form = bytes("λόγος")};
  EXPECT(add(course, &word, 1).kind == readiness_IntOrBadPassage_ok);
  EXPECT(teach(course, readiness_Kind_word, "λόγος,  ὁ", 4) == 2);
  EXPECT(first_lesson(course, 1) == 4);
}

static void a_refused_rename_says_why(readiness_Course *course) {
  readiness_IntOrBadRename refused = rename_word(course, "\xff", "");
  EXPECT(refused.kind == readiness_IntOrBadRename_failed && refused.failed.kind == readiness_BadRename_bad_old_name);
  EXPECT(refused.failed.bad_old_name == readiness_BadName_not_utf8);

  refused = rename_word(course, "λόγος", " ");
  EXPECT(refused.kind == readiness_IntOrBadRename_failed && refused.failed.kind == readiness_BadRename_bad_new_name);
  EXPECT(refused.failed.bad_new_name == readiness_BadName_blank);

  refused = rename_word(course, "λόγος", "καί");
  EXPECT(refused.kind == readiness_IntOrBadRename_failed && refused.failed.kind == readiness_BadRename_name_in_use);

  refused = rename_word(course, "λογος", "λόγος");
  EXPECT(refused.kind == readiness_IntOrBadRename_failed && refused.failed.kind == readiness_BadRename_old_name_not_in_use);
}

static void names_are_copied(readiness_Course *course) {
  char buffer[] = "ἀμήν";
  readiness_TaggedWord word = {.dictionary_form = bytes(buffer), .grammar = {NULL, 0}};
  EXPECT(add(course, &word, 1).kind == readiness_IntOrBadPassage_ok);
  memset(buffer, 'x', strlen(buffer));

  EXPECT(teach(course, readiness_Kind_word, "ἀμήν", 4) == 1);
  EXPECT(first_lesson(course, 1) == 4);
}

static void invisible_characters_are_ignored(readiness_Course *course) {
  readiness_TaggedWord word = {.dictionary_form = bytes("ἀ\u00ADμήν")};
  EXPECT(add(course, &word, 1).kind == readiness_IntOrBadPassage_ok);
  readiness_FootnoteListOrNoSuchPassage notes = readiness_Course_footnotes(course, 1, 1);
  EXPECT(notes.kind == readiness_FootnoteListOrNoSuchPassage_ok && notes.ok.size == 1);
  EXPECT(is_text(notes.ok.data[0].dictionary_form, "ἀμήν"));
  readiness_drop_FootnoteList(&notes.ok);

  EXPECT(teach(course, readiness_Kind_word, "\uFEFFἀμήν", 4) == 1);
  EXPECT(first_lesson(course, 1) == 4);
}

// None of these calls is inside readiness_TRY, so a stop would end the test.
static void bad_input_is_refused_without_stopping(readiness_Course *course) {
  readiness_IntOrBadPassage added = add(course, NULL, 0);
  EXPECT(added.kind == readiness_IntOrBadPassage_failed && added.failed.kind == readiness_BadPassage_no_words);

  const char *iso_8859_7 = "\xeb\xfc\xe3\xef\xf2";
  readiness_TaggedWord words[] = {{.dictionary_form = bytes("καί")}, {.dictionary_form = bytes(iso_8859_7)}};
  added = add(course, words, COUNT(words));
  EXPECT(added.kind == readiness_IntOrBadPassage_failed && added.failed.kind == readiness_BadPassage_bad_tag);
  EXPECT(added.failed.bad_tag.position == 1 && added.failed.bad_tag.problem == readiness_BadName_not_utf8);

  readiness_IntOrBadName taught = readiness_Course_teach(course, readiness_Kind_word, (readiness_Bytes){NULL, 0}, 1);
  EXPECT(taught.kind == readiness_IntOrBadName_failed && taught.failed == readiness_BadName_blank);

  readiness_IntOrNoneOrNoSuchPassage first = readiness_Course_first_lesson(course, 1);
  EXPECT(first.kind == readiness_IntOrNoneOrNoSuchPassage_failed && first.failed.number == 1);
}

// sizeof counts the zero byte at the end of a string, where strlen doesn't.
static void a_wrong_size_is_refused(readiness_Course *course) {
  readiness_Bytes name = {(const uint8_t *)"καί", sizeof "καί"};
  readiness_IntOrBadName taught = readiness_Course_teach(course, readiness_Kind_word, name, 1);
  EXPECT(taught.kind == readiness_IntOrBadName_failed && taught.failed == readiness_BadName_zero_byte);

  readiness_TaggedWord words[] = {{.dictionary_form = bytes("καί")}, {.dictionary_form = bytes("ὁ"), .grammar = {&name, 1}}};
  readiness_IntOrBadPassage added = add(course, words, COUNT(words));
  EXPECT(added.kind == readiness_IntOrBadPassage_failed && added.failed.kind == readiness_BadPassage_bad_tag);
  EXPECT(added.failed.bad_tag.position == 1 && added.failed.bad_tag.problem == readiness_BadName_zero_byte);
}

static void *read_everything(void *shared) {
  const readiness_Course *course = shared;
  for (int i = 0; i < 200; i++) {
    EXPECT(first_lesson(course, 0) == 2);

    readiness_FootnoteListOrNoSuchPassage notes = readiness_Course_footnotes(course, 0, 1);
    EXPECT(notes.kind == readiness_FootnoteListOrNoSuchPassage_ok && notes.ok.size == 1);
    EXPECT(is_text(notes.ok.data[0].dictionary_form, "καί"));
    readiness_drop_FootnoteList(&notes.ok);

    readiness_ReadingList readings = readiness_Course_suitable_passages(course, 1, 1);
    EXPECT(readings.size == 1 && readings.data[0].footnote_count == 1);
    readiness_drop_ReadingList(&readings);

    readiness_SuggestionOrNone next = readiness_Course_next_word(course, 1, 0);
    EXPECT(next.is_some && is_text(next.value.dictionary_form, "καί") && next.value.gain.passages_opened == 1);
    readiness_drop_SuggestionOrNone(&next);

    readiness_AssignedReadingList list = readiness_Course_assigned_readings(course);
    EXPECT(list.size == 1 && list.data[0].is_within_allowance);
    readiness_drop_AssignedReadingList(&list);

    readiness_Sheet sheet = readiness_Course_reading_sheet(course, 2, 0, 0, 100);
    EXPECT(sheet.passages.size == 1 && sheet.passages.data[0].is_assigned && sheet.unpractised.size == 0);
    readiness_drop_Sheet(&sheet);
  }
  return NULL;
}

static void several_threads_read_at_once(readiness_Course *course) {
  teach(course, readiness_Kind_topic, "nominative", 1);
  teach(course, readiness_Kind_topic, "genitive", 1);
  teach(course, readiness_Kind_word, "λόγος", 1);
  teach(course, readiness_Kind_word, "καί", 2);
  EXPECT(readiness_Course_assign(course, 0, 2, 0).kind == readiness_IntOrNoSuchPassage_ok);

  pthread_t threads[4];
  for (size_t i = 0; i < COUNT(threads); i++) EXPECT(pthread_create(&threads[i], NULL, read_everything, course) == 0);
  for (size_t i = 0; i < COUNT(threads); i++) EXPECT(pthread_join(threads[i], NULL) == 0);
}

// Says whether a sheet is empty, and leaves just one word unpractised.
static bool leaves_only(readiness_Sheet sheet, const char *word, int64_t eligible_passages) {
  return sheet.passages.size == 0 && sheet.unpractised.size == 1 &&
         is_item(sheet.unpractised.data[0].item, readiness_Kind_word, word) &&
         sheet.unpractised.data[0].eligible_passages == eligible_passages;
}

// The limits have no sign, so C turns -1 into the greatest number that each can hold.
static void a_limit_of_minus_one_is_the_greatest(void) {
  readiness_Course course;
  readiness_Course_new(&course);
  readiness_TaggedWord words[] = {
    {.dictionary_form = bytes("ὁ")}, {.dictionary_form = bytes("λόγος")}, {.dictionary_form = bytes("σάρξ")},
  };
  EXPECT(add(&course, words, COUNT(words)).kind == readiness_IntOrBadPassage_ok);
  teach(&course, readiness_Kind_word, "ὁ", 1);

  readiness_ReadingList readings = readiness_Course_suitable_passages(&course, 1, -1);
  EXPECT(readings.size == 1 && readings.data[0].footnote_count == 2);
  readiness_drop_ReadingList(&readings);

  readiness_Sheet sheet = readiness_Course_reading_sheet(&course, 1, -1, 0, 0);
  EXPECT(leaves_only(sheet, "ὁ", 1));
  readiness_drop_Sheet(&sheet);

  sheet = readiness_Course_reading_sheet(&course, 1, -1, 0, -1);
  EXPECT(sheet.passages.size == 1 && sheet.passages.data[0].passage == 0 && sheet.total_length == 3);
  readiness_drop_Sheet(&sheet);

  sheet = readiness_Course_reading_sheet(&course, 1, -1, -1, -1);
  EXPECT(leaves_only(sheet, "ὁ", 0));
  readiness_drop_Sheet(&sheet);
  readiness_drop_Course(&course);
}

// A call that stops loses all that's in its heap, so these two make courses of their own.
static void try_survives_a_bad_kind(void) {
  readiness_Heap heap = {0};
  readiness_Course course;
  EXPECT(readiness_TRY(&heap, readiness_Course_new(&course)) == readiness_RETURNED);
  EXPECT(readiness_TRY(&heap, teach(&course, 2, "καί", 1)) == readiness_PANICKED);
  readiness_free_heap(&heap);
}

static readiness_TryStatus try_to_add(readiness_Heap *heap, readiness_Course *course, const readiness_TaggedWord *word) {
  return readiness_TRY(heap, add(course, word, 1));
}

static void try_survives_running_out_of_memory(void) {
  readiness_Heap heap = {.limit = 1 << 20};
  readiness_Course course;
  EXPECT(readiness_TRY(&heap, readiness_Course_new(&course)) == readiness_RETURNED);

  readiness_TaggedWord word = {.dictionary_form = bytes("καί")};
  int count = 0;
  readiness_TryStatus status;
  while ((status = try_to_add(&heap, &course, &word)) == readiness_RETURNED) EXPECT(++count < 1 << 20);
  EXPECT(count > 0 && status == readiness_OUT_OF_MEMORY);
  EXPECT(try_to_add(&heap, &course, &word) == readiness_HEAP_LOST);
  readiness_free_heap(&heap);
}

int main(void) {
  void (*tests[])(readiness_Course *) = {
    first_lesson_follows_the_plan,
    footnotes_say_what_is_missing,
    a_passage_suits_a_large_enough_allowance,
    words_are_suggested_until_all_are_taught,
    assignments_follow_the_plan,
    a_sheet_reports_each_item,
    a_rename_shows_in_later_results,
    a_later_passage_has_the_renamed_word,
    a_refused_rename_says_why,
    names_are_copied,
    invisible_characters_are_ignored,
    bad_input_is_refused_without_stopping,
    a_wrong_size_is_refused,
    several_threads_read_at_once,
  };

  for (size_t i = 0; i < COUNT(tests); i++) {
    readiness_Course course;
    begin(&course);
    tests[i](&course);
    readiness_drop_Course(&course);
  }

  a_limit_of_minus_one_is_the_greatest();
  try_survives_a_bad_kind();
  try_survives_running_out_of_memory();
  puts("The C tests passed");
}
