// The private methods that the calls in readiness.stet use.

part of readiness

fn Course.name_of(self, id: ItemId) -> Text {
  proved require id < @catalog.items.size

  @catalog.items[id].name
}

// Returns an item's id if it's in a passage or a lesson. Being in the catalog isn't enough, since a
// name stays there after it's untaught.
fn Course.find_in_use(self, item: Item) -> ItemId? {
  claim result == if @is_in_use(item) { @catalog.find(item) } else { none }

  id = try @catalog.find(item)
  is_in_lesson = @index.plan.lesson_of(id) is not none
  if is_in_lesson or @index.count_passages_that_need(id) > 0 { id } else { none }
}

fn Course.footnote(self, word: Word, position: Size, lesson: Lesson) -> Footnote {
  proved require is_catalogued(word, @catalog.items)

  claim result.position == position and @explains(result, word, lesson)

  new_topics = word.grammar.filter(topic => not @index.plan.has_taught(topic, lesson))
  Footnote {
    position,
    dictionary_form: @name_of(word.dictionary_form),
    is_new_word: not @index.plan.has_taught(word.dictionary_form, lesson),
    new_grammar: new_topics.map(topic => @name_of(topic)).sorted(),
  }
}

fn Course.setting(self, request: Request) -> Setting {
  Setting {
    request,
    passages: @index.passages,
    plan: @index.plan,
    assignments: @assignments,
    catalog: @catalog,
  }
}
