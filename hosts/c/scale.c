// Times the library on a made-up corpus, and checks its answers against the corpus's own arrays.
// Usage: scale WORDS WORDS_PER_PASSAGE DICTIONARY_FORMS, with at least 1,000 dictionary forms.
#include <time.h>
#include "helpers.h"

// Each word has one topic from each category, as it might have a case, a number and a gender.
enum { CATEGORIES = 4, CHOICES = 10, TOPICS = CATEGORIES * CHOICES, WORDS_PER_LESSON = 20 };
enum { NEW_TESTAMENT_WORDS = 138000 };

typedef struct { int form, topics[CATEGORIES]; } Word;

typedef struct {
  Word *words;
  int passage_count, passage_size, form_count;
  int *form_lessons, topic_lessons[TOPICS];
  char (*form_names)[32], topic_names[TOPICS][32];
} Corpus;

static void *allocate(size_t count, size_t size) {
  void *memory = calloc(count, size);
  EXPECT(memory);
  return memory;
}

// Low numbers come far more often than high ones, as common words do.
static int skewed_below(int limit) {
  double x = rand() / (RAND_MAX + 1.0);
  return (int)(limit * x * x * x * x);
}

static Corpus make_corpus(int word_count, int passage_size, int form_count) {
  Corpus corpus = {.passage_count = word_count / passage_size, .passage_size = passage_size, .form_count = form_count};
  corpus.words = allocate(word_count, sizeof *corpus.words);
  corpus.form_lessons = allocate(form_count, sizeof *corpus.form_lessons);
  corpus.form_names = allocate(form_count, sizeof *corpus.form_names);
  for (int i = 0; i < form_count; i++) sprintf(corpus.form_names[i], "λόγος%d", i);
  for (int i = 0; i < TOPICS; i++) sprintf(corpus.topic_names[i], "topic %d", i);
  for (int i = 0; i < word_count; i++) {
    corpus.words[i].form = skewed_below(form_count);
    for (int c = 0; c < CATEGORIES; c++) corpus.words[i].topics[c] = c * CHOICES + skewed_below(CHOICES);
  }
  return corpus;
}

static void add_passages(readiness_Course *course, const Corpus *corpus) {
  readiness_TaggedWord *tagged = allocate(corpus->passage_size, sizeof *tagged);
  readiness_Bytes (*grammar)[CATEGORIES] = allocate(corpus->passage_size, sizeof *grammar);
  const Word *word = corpus->words;
  for (int passage = 0; passage < corpus->passage_count; passage++) {
    for (int i = 0; i < corpus->passage_size; i++, word++) {
      for (int c = 0; c < CATEGORIES; c++) grammar[i][c] = bytes(corpus->topic_names[word->topics[c]]);
      tagged[i] = (readiness_TaggedWord){bytes(corpus->form_names[word->form]), {grammar[i], CATEGORIES}};
    }
    readiness_IntOrBadPassage added =
      readiness_Course_add_passage(course, (readiness_TaggedWordSlice){tagged, corpus->passage_size});
    EXPECT(added.kind == readiness_IntOrBadPassage_ok && added.ok == passage);
  }
  free(tagged);
  free(grammar);
}

static void teach_form(readiness_Course *course, Corpus *corpus, int form, int lesson) {
  corpus->form_lessons[form] = lesson;
  readiness_Bytes name = bytes(corpus->form_names[form]);
  EXPECT(readiness_Course_teach(course, readiness_Kind_word, name, lesson).kind == readiness_IntOrBadName_ok);
}

static void teach_topic(readiness_Course *course, Corpus *corpus, int topic, int lesson) {
  corpus->topic_lessons[topic] = lesson;
  readiness_Bytes name = bytes(corpus->topic_names[topic]);
  EXPECT(readiness_Course_teach(course, readiness_Kind_topic, name, lesson).kind == readiness_IntOrBadName_ok);
}

// Puts a star after a name, both in the course and in the corpus.
static void add_star(readiness_Course *course, readiness_Kind kind, char *name) {
  readiness_Bytes old_name = bytes(name);
  strcat(name, "*");
  EXPECT(readiness_Course_rename(course, kind, old_name, bytes(name)).kind == readiness_IntOrBadRename_ok);
}

static void check_first_lessons(const readiness_Course *course, const Corpus *corpus) {
  const Word *word = corpus->words;
  for (int passage = 0; passage < corpus->passage_count; passage++) {
    int latest = 0;
    for (int i = 0; i < corpus->passage_size; i++, word++) {
      if (corpus->form_lessons[word->form] > latest) latest = corpus->form_lessons[word->form];
      for (int c = 0; c < CATEGORIES; c++) {
        if (corpus->topic_lessons[word->topics[c]] > latest) latest = corpus->topic_lessons[word->topics[c]];
      }
    }
    readiness_IntOrNoneOrNoSuchPassage first = readiness_Course_first_lesson(course, passage);
    EXPECT(first.kind == readiness_IntOrNoneOrNoSuchPassage_ok && first.ok.is_some && first.ok.value == latest);
  }
}

static size_t count_suitable(const readiness_Course *course, int lesson, uint32_t max_footnotes) {
  readiness_ReadingList readings = readiness_Course_suitable_passages(course, lesson, max_footnotes);
  size_t count = readings.size;
  readiness_drop_ReadingList(&readings);
  return count;
}

// Prints the processor time since the last call, and returns it in milliseconds.
static double lap(const char *what) {
  static clock_t last;
  clock_t now = clock();
  double ms = (now - last) * 1000.0 / CLOCKS_PER_SEC;
  printf("%9.1f ms  %s\n", ms, what);
  last = now;
  return ms;
}

// Asks for a sheet with no limits, so that every unassigned passage is eligible. At the size of the
// New Testament, it has to come within `limit_ms`.
static void time_sheet(const readiness_Course *course, const Corpus *corpus, int lesson, size_t item_count,
                       double limit_ms, const char *what) {
  readiness_Sheet sheet = readiness_Course_reading_sheet(course, lesson, UINT32_MAX, 0, UINT64_MAX);
  double ms = lap(what);
  if (corpus->passage_count * corpus->passage_size <= NEW_TESTAMENT_WORDS) EXPECT(ms < limit_ms);

  size_t reported = sheet.unpractised.size;
  for (size_t i = 0; i < sheet.passages.size; i++) reported += sheet.passages.data[i].new_items.size;
  EXPECT(reported == item_count);
  EXPECT(sheet.total_length == (int64_t)sheet.passages.size * corpus->passage_size);
  for (size_t i = 0; i < sheet.unpractised.size; i++) EXPECT(sheet.unpractised.data[i].eligible_passages == 0);
  readiness_drop_Sheet(&sheet);
}

// Each sheet is for a new last lesson, at which every word is known.
static void time_sheets(readiness_Course *course, Corpus *corpus) {
  int lesson = corpus->form_count;
  for (int i = 0; i < 20; i++) teach_form(course, corpus, 100 + i, lesson);
  lap("put 20 words in a lesson");
  time_sheet(course, corpus, lesson, 20, 100, "choose their sheet");

  lesson++;
  for (int i = 1; i <= 1000; i++) teach_form(course, corpus, corpus->form_count - i, lesson);
  lap("put the 1,000 rarest words in a lesson");
  time_sheet(course, corpus, lesson, 1000, 2000, "choose their sheet");

  lesson++;
  for (int i = 0; i < TOPICS; i++) teach_topic(course, corpus, i, lesson);
  for (int i = 0; i < 1000 - TOPICS; i++) teach_form(course, corpus, i, lesson);
  lap("put the 1,000 commonest items in a lesson");
  time_sheet(course, corpus, lesson, 1000, 2000, "choose their sheet");

  for (int i = corpus->passage_count - 1; i >= 0; i--) {
    EXPECT(readiness_Course_assign(course, i, lesson, 0).kind == readiness_IntOrNoSuchPassage_ok);
  }
  lap("assign every passage to that lesson");
  time_sheet(course, corpus, lesson, 1000, 2000, "choose its sheet again");

  readiness_AssignedReadingList list = readiness_Course_assigned_readings(course);
  lap("list the assignments");
  EXPECT(list.size == (size_t)corpus->passage_count);
  for (size_t i = 0; i < list.size; i++) EXPECT(list.data[i].passage == (int64_t)i && list.data[i].is_within_allowance);
  readiness_drop_AssignedReadingList(&list);
}

int main(int argc, char **argv) {
  EXPECT(argc == 4);
  Corpus corpus = make_corpus(atoi(argv[1]), atoi(argv[2]), atoi(argv[3]));
  lap("make the corpus");

  readiness_Course course;
  readiness_Course_new(&course);
  add_passages(&course, &corpus);
  lap("add the passages");

  for (int i = 0; i < TOPICS; i++) teach_topic(&course, &corpus, i, 1 + i % CHOICES);
  for (int i = 0; i < corpus.form_count; i++) teach_form(&course, &corpus, i, 1 + i / WORDS_PER_LESSON);
  lap("put everything in a lesson");

  for (int i = 0; i < TOPICS; i++) add_star(&course, readiness_Kind_topic, corpus.topic_names[i]);
  for (int i = 0; i < corpus.form_count; i++) add_star(&course, readiness_Kind_word, corpus.form_names[i]);
  lap("rename everything");

  teach_topic(&course, &corpus, 0, 30);
  lap("move the commonest topic");

  int lesson = 40;
  size_t suitable = count_suitable(&course, lesson, 2);
  lap("list the suitable passages");

  readiness_FootnoteListOrNoSuchPassage notes = readiness_Course_footnotes(&course, 0, lesson);
  EXPECT(notes.kind == readiness_FootnoteListOrNoSuchPassage_ok);
  readiness_drop_FootnoteList(&notes.ok);
  lap("list a passage's footnotes");

  readiness_SuggestionOrNone next = readiness_Course_next_word(&course, lesson, 2);
  lap("find the next word");

  check_first_lessons(&course, &corpus);

  // Teaching the suggested word opens as many passages as was promised.
  EXPECT(next.is_some);
  readiness_Bytes name = {(const uint8_t *)next.value.dictionary_form.data, next.value.dictionary_form.size};
  EXPECT(readiness_Course_teach(&course, readiness_Kind_word, name, lesson).kind == readiness_IntOrBadName_ok);
  EXPECT(count_suitable(&course, lesson, 2) == suitable + next.value.gain.passages_opened);
  lap("check the answers");

  time_sheets(&course, &corpus);

  readiness_drop_SuggestionOrNone(&next);
  readiness_drop_Course(&course);
  free(corpus.words);
  free(corpus.form_lessons);
  free(corpus.form_names);
}
