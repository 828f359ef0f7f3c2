Readable with no footnotes:
  John 1:1a    lesson 9
  John 1:1c    lesson 9
  1 John 4:8b  lesson 2
  John 11:25a  not in any lesson yet

Lesson 1, with at most 1 footnote:
  1 John 4:8b  ὁ θεὸς ἀγάπη ἐστίν
    * ἀγάπη: new word ἀγάπη
  Teach next: λόγος, which opens 0 more

Lesson 2, with at most 1 footnote:
  1 John 4:8b  ὁ θεὸς ἀγάπη ἐστίν
  John 1:1c    καὶ θεὸς ἦν ὁ λόγος
    * ἦν: from εἰμί, imperfect
  Teach next: ἀνάστασις, which opens 1 more

With the imperfect moved to lesson 2:
  John 1:1a    lesson 3
  John 1:1c    lesson 2
  1 John 4:8b  lesson 2
  John 11:25a  not in any lesson yet

Assigned:
  1 John 4:8b  lesson 2, footnotes 0, within its allowance

The sheet for lesson 2, with 9 words:
  1 John 4:8b  ὁ θεὸς ἀγάπη ἐστίν
    Assigned, and practises ἀγάπη
  John 1:1c    καὶ θεὸς ἦν ὁ λόγος
    Suggested, and practises καί, λόγος, imperfect
  Not practised: ἐγώ, which 0 eligible passages would practise

Assigned, with ἀγάπη moved to lesson 3:
  1 John 4:8b  lesson 2, footnotes 1, over its allowance

Can't rename imperfet, since no passage or lesson has it

Can't rename imperfect to present, since that name is in use

Renamed imperfect to past continuous, in 2 passages
  John 1:1c    καὶ θεὸς ἦν ὁ λόγος
    * καὶ: new word καί
    * ἦν: from εἰμί, past continuous
    * λόγος: new word λόγος
