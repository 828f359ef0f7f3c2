// Makes each call run out of memory at each of its allocations in turn, and carries on as README.md
// says to.
#include "helpers.h"

// A call that stops leaks what it held, so the blocks are listed here and freed after each try.
static void *blocks[1000];
static int allocations_left = -1;  // -1 means no limit.

static void **slot_of(void *block) {
  size_t i = 0;
  while (blocks[i] != block) EXPECT(++i < COUNT(blocks));
  return &blocks[i];
}

static void *resize(void *block, size_t size) {
  if (allocations_left == 0) return NULL;
  if (allocations_left > 0) allocations_left--;
  void **slot = slot_of(block);
  EXPECT(*slot = realloc(block, size));
  return *slot;
}

static void *allocate(size_t size) { return resize(NULL, size); }

static void *allocate_zeros(size_t size) {
  void *block = allocate(size);
  return block ? memset(block, 0, size) : NULL;
}

static void release(void *block) {
  *slot_of(block) = NULL;
  free(block);
}

// Frees the blocks that are left, and returns how many there were.
static int release_leaks(void) {
  int count = 0;
  for (size_t i = 0; i < COUNT(blocks); i++) {
    if (blocks[i]) { release(blocks[i]); count++; }
  }
  return count;
}

// Adds καὶ λόγου.
static void add_passage(readiness_Course *course) {
  readiness_Bytes genitive = bytes("genitive");
  readiness_TaggedWord words[] = {
    {.dictionary_form = bytes("καί")},
    {.dictionary_form = bytes("λόγος"), .grammar = {&genitive, 1}},
  };

  readiness_TaggedWordSlice passage = {words, COUNT(words)};
  EXPECT(readiness_Course_add_passage(course, passage).kind == readiness_IntOrBadPassage_ok);
}

// The byte order mark makes the library copy the name to tidy it.
static void teach(readiness_Course *course) {
  readiness_Bytes name = bytes("\uFEFFθεός");
  EXPECT(readiness_Course_teach(course, readiness_Kind_word, name, 1).kind == readiness_IntOrBadName_ok);
}

static void unteach(readiness_Course *course) {
  EXPECT(readiness_Course_unteach(course, readiness_Kind_word, bytes("καί")).kind == readiness_IntOrBadName_ok);
}

static void rename_word(readiness_Course *course) {
  readiness_IntOrBadRename renamed = readiness_Course_rename(course, readiness_Kind_word, bytes("λόγος"), bytes("ῥῆμα"));
  EXPECT(renamed.kind == readiness_IntOrBadRename_ok && renamed.ok == 1);
}

static void footnotes(readiness_Course *course) {
  readiness_FootnoteListOrNoSuchPassage notes = readiness_Course_footnotes(course, 0, 1);
  EXPECT(notes.kind == readiness_FootnoteListOrNoSuchPassage_ok && notes.ok.size == 2);
  EXPECT(notes.ok.data[0].new_grammar.size == 0 && notes.ok.data[1].new_grammar.size == 1);
  readiness_drop_FootnoteList(&notes.ok);
}

static void suitable_passages(readiness_Course *course) {
  readiness_ReadingList readings = readiness_Course_suitable_passages(course, 1, 2);
  EXPECT(readings.size == 1 && readings.data[0].footnote_count == 2);
  readiness_drop_ReadingList(&readings);
}

static void next_word(readiness_Course *course) {
  readiness_SuggestionOrNone next = readiness_Course_next_word(course, 1, 1);
  EXPECT(next.is_some && next.value.gain.passages_opened == 1);
  readiness_drop_SuggestionOrNone(&next);
}

static void assign(readiness_Course *course) {
  EXPECT(readiness_Course_assign(course, 0, 1, 2).kind == readiness_IntOrNoSuchPassage_ok);
}

static void assigned_readings(readiness_Course *course) {
  readiness_AssignedReadingList list = readiness_Course_assigned_readings(course);
  EXPECT(list.size == 1 && list.data[0].footnote_count == 2);
  readiness_drop_AssignedReadingList(&list);
}

static void unassign(readiness_Course *course) {
  EXPECT(readiness_Course_unassign(course, 0).kind == readiness_NothingOrNoSuchPassage_ok);
}

// Lesson 2 gets an assigned passage, one for the library to add, and a word that's in neither.
static void plan_a_lesson(readiness_Course *course) {
  const char *names[] = {"ἀμήν", "ναί", "φῶς"};
  for (size_t i = 0; i < COUNT(names); i++) {
    EXPECT(readiness_Course_teach(course, readiness_Kind_word, bytes(names[i]), 2).kind == readiness_IntOrBadName_ok);
  }

  // Their three footnotes in lesson 1 leave the other calls' answers as they were.
  for (size_t i = 0; i < 2; i++) {
    readiness_TaggedWord words[] = {
      {.dictionary_form = bytes(names[i])}, {.dictionary_form = bytes("ὁ")}, {.dictionary_form = bytes("ἐν")},
    };
    readiness_TaggedWordSlice passage = {words, COUNT(words)};
    EXPECT(readiness_Course_add_passage(course, passage).kind == readiness_IntOrBadPassage_ok);
  }
  EXPECT(readiness_Course_assign(course, 1, 2, 2).kind == readiness_IntOrNoSuchPassage_ok);
}

static void reading_sheet(readiness_Course *course) {
  readiness_Sheet sheet = readiness_Course_reading_sheet(course, 2, 2, 0, 100);
  EXPECT(sheet.passages.size == 2 && sheet.total_length == 6 && sheet.unpractised.size == 1);
  readiness_drop_Sheet(&sheet);
}

// If there's a `prepare`, it runs first, with no limit on memory.
typedef struct {
  void (*run)(readiness_Course *);
  bool changes_the_course;
  void (*prepare)(readiness_Course *);
} Call;

// Returns whether the call got by with that many allocations. Only the call itself is inside
// readiness_TRY, and the course is built and freed outside it.
static bool try_with(Call call, int allocations) {
  readiness_Course course;
  readiness_Course_new(&course);
  add_passage(&course);
  if (call.prepare) call.prepare(&course);

  allocations_left = allocations;
  readiness_TryStatus status = readiness_TRY(NULL, call.run(&course));
  allocations_left = -1;

  if (status == readiness_RETURNED) {
    readiness_drop_Course(&course);
    EXPECT(release_leaks() == 0);
    return true;
  }

  EXPECT(status == readiness_OUT_OF_MEMORY);
  if (!call.changes_the_course) {
    footnotes(&course);
    suitable_passages(&course);
    next_word(&course);
    readiness_drop_Course(&course);
  }

  release_leaks();
  return false;
}

int main(void) {
  static const readiness_Allocator allocator = {
    .allocate = allocate, .allocate_zeros = allocate_zeros, .resize = resize, .release = release,
  };
  readiness_use_allocator(&allocator);

  Call calls[] = {
    {add_passage, true, NULL}, {teach, true, NULL},                {unteach, true, NULL},
    {footnotes, false, NULL},  {suitable_passages, false, NULL},   {next_word, false, NULL},
    {assign, true, NULL},      {assigned_readings, false, assign}, {reading_sheet, false, plan_a_lesson},
    {rename_word, true, NULL},
  };

  for (size_t i = 0; i < COUNT(calls); i++) {
    int allocations = 0;
    while (!try_with(calls[i], allocations)) EXPECT(++allocations < 1000);
    EXPECT(allocations > 0);
  }

  // This one needs no memory.
  EXPECT(try_with((Call){unassign, true, assign}, 0));

  puts("The out-of-memory tests passed");
}
