import ./model { needed_prefix, replayed }

fn put(section: Str, text: Str) -> Edit? { Edit { section, text } }

fn remove(section: Str) -> Edit? { Edit { section, text: none } }

fn book_of(edits: [Edit?]) -> Book {
  var book = Book.new()
  for entry in edits { book.add(entry) }
  book
}

test "a section has the text of its last edit" {
  book = book_of([put("leave", "20 days"), put("pay", "monthly"), none, put("leave", "25 days")])
  expect book.answer(:section("leave")) == :text("25 days")
  expect book.answer(:section("travel")) == :text(none)
}

test "the contents are in order, and have blank sections but not removed ones" {
  book = book_of([put("pay", "monthly"), put("dress", "smart"), put("leave", ""), remove("dress")])
  expect book.answer(:contents) == :names(["leave", "pay"])
  expect book.answer(:section("dress")) == :text(none)
}

test "a search looks for a phrase in the current texts, in any case" {
  book = book_of([put("pay", "The CAFÉ is free"), put("food", "A café"), put("food", "A canteen")])
  expect book.answer(:search("café is")) == :names(["pay"])
  expect book.answer(:search("Caf")) == :names(["pay"])
  expect book.answer(:search("food")) == :names([])
}

test "a search finds a letter whose capital is two letters" {
  book = book_of([put("office", "Hauptstraße 1"), put("post", "HAUPTSTRASSE 2")])
  expect book.answer(:search(each("straße", "STRASSE"))) == :names(["office", "post"])
}

test "a section depends on its own last change, until that's durable" {
  book = book_of([put("leave", "20 days"), put("leave", "25 days"), put("pay", "monthly")])
  expect book.dependency(:section("leave"), 1) == 2
  expect book.dependency(:section("leave"), 2) is none
  expect book.dependency(:section("travel"), 0) is none
}

test "an autosave that changes nothing isn't a dependency, but an undo is" {
  same = book_of([put("leave", "20 days"), put("leave", "20 days")])
  expect same.dependency(:section("leave"), 1) is none
  undone = book_of([put("leave", "20 days"), put("leave", "2 days"), put("leave", "20 days")])
  expect undone.dependency(:section("leave"), 1) == 3
}

test "the contents depend on sections that come and go, and not on their wording" {
  book = book_of([put("leave", "20 days"), put("pay", "weekly"), remove("pay"), put("leave", "25")])
  expect book.dependency(:contents, 1) == 3
  expect book.dependency(:contents, 3) is none
}

test "a search that finds nothing depends on the edit that took the match away" {
  book = book_of([put("pay", "a bonus"), put("pay", "no extras"), put("pay", "no extras at all")])
  expect book.answer(:search("bonus")) == :names([])
  expect book.dependency(:search("bonus"), 1) == 2
  expect book.dependency(:search("pension"), 0) is none
}

// With so few names and texts, generated edits often meet.
type Name = a | b | c
type Wording = tea | cake | tea_and_cake

type Draft = written(Name, Wording) | removed(Name) | placeholder

test "answers and dependencies agree with replaying every prefix" (drafts: List<Draft>) {
  edits = drafts.map(draft => match draft {
    :written(name, wording) => put(name.name, wording.name)
    :removed(name) => remove(name.name)
    :placeholder => none
  })

  book = book_of(edits)
  queries: List<Query> = [:section("a"), :section("b"), :contents, :search("tea"), :search("and")]
  for query in queries {
    expect book.answer(query) == replayed(edits, query)

    needed = needed_prefix(edits, query)
    for durable in 0..=edits.size {
      expect book.dependency(query, durable) == if needed > durable { needed } else { none }
    }
  }
}
