// Times the library on a made-up corpus, and checks its answers against the corpus's own arrays.
// Usage: scale WORDS WORDS_PER_PASSAGE DICTIONARY_FORMS
#include <time.h>
#include "helpers.h"

// Each word has one topic from each category, as it might have a case, a number and a gender.
enum { CATEGORIES = 4, CHOICES = 10, TOPICS = CATEGORIES * CHOICES, WORDS_PER_LESSON = 20 };

typedef struct { int form, topics[CATEGORIES]; } Word;

typedef struct {
  Word *words;
  int passage_count, passage_size, form_count;
  int *form_lessons, topic_lessons[TOPICS];
  char (*form_names)[32], topic_names[TOPICS][32];
} Corpus;

static void *allocate(size_t count, size_t size) {
  void *memory = calloc(count, size);
  EXPECT(memory);
  return memory;
}

// Low numbers come far more often than high ones, as common words do.
static int skewed_below(int limit) {
  double x = rand() / (RAND_MAX + 1.0);
  return (int)(limit * x * x * x * x);
}

static Corpus make_corpus(int word_count, int passage_size, int form_count) {
  Corpus corpus = {.passage_count = word_count / passage_size, .passage_size = passage_size, .form_count = form_count};
  corpus.words = allocate(word_count, sizeof *corpus.words);
  corpus.form_lessons = allocate(form_count, sizeof *corpus.form_lessons);
  corpus.form_names = allocate(form_count, sizeof *corpus.form_names);
  for (int i = 0; i < form_count; i++) sprintf(corpus.form_names[i], "λόγος%d", i);
  for (int i = 0; i < TOPICS; i++) sprintf(corpus.topic_names[i], "topic %d", i);
  for (int i = 0; i < word_count; i++) {
    corpus.words[i].form = skewed_below(form_count);
    for (int c = 0; c < CATEGORIES; c++) corpus.words[i].topics[c] = c * CHOICES + skewed_below(CHOICES);
  }
  return corpus;
}

static void add_passages(readiness_Course *course, const Corpus *corpus) {
  readiness_TaggedWord *tagged = allocate(corpus->passage_size, sizeof *tagged);
  readiness_Bytes (*grammar)[CATEGORIES] = allocate(corpus->passage_size, sizeof *grammar);
  const Word *word = corpus->words;
  for (int passage = 0; passage < corpus->passage_count; passage++) {
    for (int i = 0; i < corpus->passage_size; i++, word++) {
      for (int c = 0; c < CATEGORIES; c++) grammar[i][c] = bytes(corpus->topic_names[word->topics[c]]);
      tagged[i] = (readiness_TaggedWord){bytes(corpus->form_names[word->form]), {grammar[i], CATEGORIES}};
    }
    readiness_IntOrBadPassage added =
      readiness_Course_add_passage(course, (readiness_TaggedWordSlice){tagged, corpus->passage_size});
    EXPECT(added.kind == readiness_IntOrBadPassage_ok && added.ok == passage);
  }
  free(tagged);
  free(grammar);
}

static void teach_form(readiness_Course *course, Corpus *corpus, int form, int lesson) {
  corpus->form_lessons[form] = lesson;
  readiness_Bytes name = bytes(corpus->form_names[form]);
  EXPECT(readiness_Course_teach(course, readiness_Kind_word, name, lesson).kind == readiness_IntOrBadName_ok);
}

static void teach_topic(readiness_Course *course, Corpus *corpus, int topic, int lesson) {
  corpus->topic_lessons[topic] = lesson;
  readiness_Bytes name = bytes(corpus->topic_names[topic]);
  EXPECT(readiness_Course_teach(course, readiness_Kind_topic, name, lesson).kind == readiness_IntOrBadName_ok);
}

static void check_first_lessons(const readiness_Course *course, const Corpus *corpus) {
  const Word *word = corpus->words;
  for (int passage = 0; passage < corpus->passage_count; passage++) {
    int latest = 0;
    for (int i = 0; i < corpus->passage_size; i++, word++) {
      if (corpus->form_lessons[word->form] > latest) latest = corpus->form_lessons[word->form];
      for (int c = 0; c < CATEGORIES; c++) {
        if (corpus->topic_lessons[word->topics[c]] > latest) latest = corpus->topic_lessons[word->topics[c]];
      }
    }
    readiness_IntOrNoneOrNoSuchPassage first = readiness_Course_first_lesson(course, passage);
    EXPECT(first.kind == readiness_IntOrNoneOrNoSuchPassage_ok && first.ok.is_some && first.ok.value == latest);
  }
}

static size_t count_suitable(const readiness_Course *course, int lesson, uint32_t max_footnotes) {
  readiness_ReadingList readings = readiness_Course_suitable_passages(course, lesson, max_footnotes);
  size_t count = readings.size;
  readiness_drop_ReadingList(&readings);
  return count;
}

// Prints the processor time since the last call.
static void lap(const char *what) {
  static clock_t last;
  clock_t now = clock();
  printf("%9.1f ms  %s\n", (now - last) * 1000.0 / CLOCKS_PER_SEC, what);
  last = now;
}

int main(int argc, char **argv) {
  EXPECT(argc == 4);
  Corpus corpus = make_corpus(atoi(argv[1]), atoi(argv[2]), atoi(argv[3]));
  lap("make the corpus");

  readiness_Course course;
  readiness_Course_new(&course);
  add_passages(&course, &corpus);
  lap("add the passages");

  for (int i = 0; i < TOPICS; i++) teach_topic(&course, &corpus, i, 1 + i % CHOICES);
  for (int i = 0; i < corpus.form_count; i++) teach_form(&course, &corpus, i, 1 + i / WORDS_PER_LESSON);
  lap("put everything in a lesson");

  teach_topic(&course, &corpus, 0, 30);
  lap("move the commonest topic");

  int lesson = 40;
  size_t suitable = count_suitable(&course, lesson, 2);
  lap("list the suitable passages");

  readiness_FootnoteListOrNoSuchPassage notes = readiness_Course_footnotes(&course, 0, lesson);
  EXPECT(notes.kind == readiness_FootnoteListOrNoSuchPassage_ok);
  readiness_drop_FootnoteList(&notes.ok);
  lap("list a passage's footnotes");

  readiness_SuggestionOrNone next = readiness_Course_next_word(&course, lesson, 2);
  lap("find the next word");

  check_first_lessons(&course, &corpus);

  // Teaching the suggested word opens as many passages as was promised.
  EXPECT(next.is_some);
  readiness_Bytes name = {(const uint8_t *)next.value.dictionary_form.data, next.value.dictionary_form.size};
  EXPECT(readiness_Course_teach(&course, readiness_Kind_word, name, lesson).kind == readiness_IntOrBadName_ok);
  EXPECT(count_suitable(&course, lesson, 2) == suitable + next.value.gain.passages_opened);

  readiness_drop_SuggestionOrNone(&next);
  readiness_drop_Course(&course);
  free(corpus.words);
  free(corpus.form_lessons);
  free(corpus.form_names);
}
