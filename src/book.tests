fn put(section: Str, text: Str) -> Edit? { Edit { section, text } }

fn remove(section: Str) -> Edit? { Edit { section, text: none } }

fn book_of(edits: [Edit?]) -> Book {
  var book = Book.new()
  for entry in edits { book.add(entry) }
  book
}

test "a section has the text of its last edit" {
  book = book_of([put("leave", "20 days"), put("pay", "monthly"), none, put("leave", "25 days")])
  expect book.answer(:section("leave")) == :text("25 days")
  expect book.answer(:section("travel")) == :text(none)
}

test "the contents are in order, and have blank sections but not removed ones" {
  book = book_of([put("pay", "monthly"), put("dress", "smart"), put("leave", ""), remove("dress")])
  expect book.answer(:contents) == :names(["leave", "pay"])
  expect book.answer(:section("dress")) == :text(none)
}

test "a search looks for a phrase in the current texts, in any case" {
  book = book_of([put("pay", "The CAFÉ is free"), put("food", "A café"), put("food", "A canteen")])
  expect book.answer(:search("café is")) == :names(["pay"])
  expect book.answer(:search("Caf")) == :names(["pay"])
  expect book.answer(:search("food")) == :names([])
}
