import ./model { needed_prefix, replayed }

fn put(section: Str, text: Str) -> Edit? { Edit(section, text) }

fn remove(section: Str) -> Edit? { Edit(section, none) }

fn book_of(edits: [Edit?]) -> Book {
  var book = Book.new()
  for entry in edits { book.add(entry) }
  book
}

test "a section has the text of its last edit" {
  book = book_of([put("leave", "20 days"), put("pay", "monthly"), none, put("leave", "25 days")])
  expect book.answer(:section("leave")) == :text("25 days")
  expect book.answer(:section("travel")) == :text(none)
}

test "the contents are in order, and have blank sections but not removed ones" {
  book = book_of([put("pay", "monthly"), put("dress", "smart"), put("leave", ""), remove("dress")])
  expect book.answer(:contents) == :names(["leave", "pay"])
  expect book.answer(:section("dress")) == :text(none)
}

test "a search looks for a phrase in the current texts, in any case" {
  book = book_of([put("pay", "The CAFÉ is free"), put("food", "A café"), put("food", "A canteen")])
  expect book.answer(:search("café is")) == :names(["pay"])
  expect book.answer(:search("Caf")) == :names(["pay"])
  expect book.answer(:search("food")) == :names([])
}

test "a search finds a letter whose capital is two letters" {
  book = book_of([put("office", "Hauptstraße 1"), put("post", "HAUPTSTRASSE 2")])
  expect book.answer(:search(each("straße", "STRASSE"))) == :names(["office", "post"])
}

test "a section depends on its own last change, until that's durable" {
  var book = book_of([put("leave", "20 days"), put("leave", "25 days"), put("pay", "monthly")])
  expect book.dependency(:section("leave"), 1) == 2
  expect book.dependency(:section("leave"), 2) is none
  expect book.dependency(:section("travel"), 0) is none
}

test "an autosave that changes nothing isn't a dependency, but an undo is" {
  var same = book_of([put("leave", "20 days"), put("leave", "20 days")])
  expect same.dependency(:section("leave"), 1) is none
  var undone = book_of([put("leave", "20 days"), put("leave", "2 days"), put("leave", "20 days")])
  expect undone.dependency(:section("leave"), 1) == 3
}

test "the contents depend on sections that come and go, and not on their wording" {
  var book =
    book_of([put("leave", "20 days"), put("pay", "weekly"), remove("pay"), put("leave", "25")])
  expect book.dependency(:contents, 1) == 3
  expect book.dependency(:contents, 3) is none
}

test "a search that finds nothing depends on the edit that took the match away" {
  var book =
    book_of([put("pay", "a bonus"), put("pay", "no extras"), put("pay", "no extras at all")])
  expect book.answer(:search("bonus")) == :names([])
  expect book.dependency(:search("bonus"), 1) == 2
  expect book.dependency(:search("pension"), 0) is none
}

fn book_with(sections: [Text]) -> Book { book_of(sections.map(section => put(section, "words"))) }

test "the suggestion has the fewest bytes, and then is first in the contents" {
  book = book_with(["payroll", "Payslips", "pay", "par", "Pat", "cué", "cuts"])
  expect book.answer(:section("PAY")) == :suggestion("pay")
  expect book.answer(:section("pa")) == :suggestion("Pat")
  expect book.answer(:section("cu")) == :suggestion("cuts")
  expect book.answer(:section(each("ay", "payrolls", "words"))) == :text(none)
}

test "a name's bytes are counted as it's written, and not with its case ignored" {
  // The Kelvin sign has three bytes, and is a capital k.
  book = book_with(["\u{212a}m", "kms"])
  expect book.answer(:section("KM")) == :suggestion("kms")
  expect book_with(["ßa"]).answer(:section(each("s", "SSA"))) == :suggestion("ßa")
}

test "a suggestion depends on the edit that added its section, and not on its wording" {
  var book = book_of([put("pay", "weekly"), put("pay", "monthly"), put("payroll", "Fridays")])
  expect book.dependency(:section("pa"), 0) == 1
  expect book.dependency(:section("pa"), 1) is none
}

test "a suggestion depends on the removal of a better fit, and not of a worse one" {
  var book = book_with(["pay", "pays", "payroll"])
  for section in ["pay", "payroll", "pax"] { book.add(remove(section)) }
  expect book.answer(:section("pa")) == :suggestion("pays")
  expect book.dependency(:section("pa"), 3) == 4
  expect book.dependency(:section("pa"), 4) is none
}

test "a read with nothing to suggest depends on the removal of the last section that fitted" {
  var book = book_of([put("leave", "25 days"), remove("leave")])
  expect book.answer(:section("lea")) == :text(none)
  expect book.dependency(:section("lea"), 1) == 2
}

test "a read depends on its own section's removal, even if another fits better" {
  var book = book_of([put("Pay", "monthly"), put("pay", "weekly"), remove("pay")])
  expect book.answer(:section("pay")) == :suggestion("Pay")
  expect book.dependency(:section("pay"), 2) == 3
}

test "a section that exists doesn't depend on those that would fit" {
  var book = book_of([put("pay", ""), put("Pay", "monthly")])
  expect book.answer(:section("pay")) == :text("")
  expect book.dependency(:section("pay"), 1) is none
}

// With so few names and texts, generated edits often meet.
type Name = a | b | c
type Topic = tea | cake | tea_and_cake

type Draft = written(Name, Topic) | removed(Name) | placeholder

fn Draft.entry(self) -> Edit? {
  match self {
    :written(name, topic) => put(name.name, topic.name)
    :removed(name) => remove(name.name)
    :placeholder => none
  }
}

test "answers and dependencies agree with replaying every prefix" (drafts: List<Draft>) {
  queries: List<Query> = [:section("a"), :section("b"), :contents, :search("tea"), :search("and")]
  compare_with_model(drafts.map(draft => draft.entry()), queries)
}

test "what a search waits for is the same whatever was searched for before" (
  steps: List<(Draft, Topic?, u8)>,
) {
  var book = Book.new()
  for (draft, topic, share) in steps {
    book.add(draft.entry())
    query: Query = if topic is some(phrase) { :search(phrase.name) } else { :contents }
    expect_dependency(edit book, query, share % (book.edits.size + 1))
  }
}

test "what a section's read waits for is the same whatever was read before" (
  steps: List<(Draft, Name, u8)>,
) {
  var book = Book.new()
  for (draft, name, share) in steps {
    book.add(draft.entry())
    expect_dependency(edit book, :section(name.name), share % (book.edits.size + 1))
  }
}

fn expect_dependency(edit book: Book, query: Query, durable: Position) {
  needed = needed_prefix(book.edits, query)
  expect book.dependency(query, durable) == if needed > durable { needed } else { none }
}

// These differ in case, tie in size, and start one another.
table Similar | spelling: Str {
  short       | "s"
  double      | "ss"
  capitals    | "SS"
  sharp       | "ß"
  tied        | "st"
  long        | "Sst"
  other       | "t"
}

test "reads of sections with similar names agree with replaying every prefix" (
  drafts: List<(Similar, Topic?)>,
) {
  edits = drafts.map(((name, topic)) => match topic {
    some(words) => put(name.spelling, words.name)
    none => remove(name.spelling)
  })

  queries: List<Query> = Similar.all.map(name => Query.section(name.spelling))
  compare_with_model(edits, queries + [:section("S"), :section("sS"), :section("")])
}

fn compare_with_model(edits: [Edit?], queries: [Query]) {
  least_durable = each(0, edits.size / 2)
  var book = book_of(edits)
  for query in queries {
    expect book.answer(query) == replayed(edits, query)

    needed = needed_prefix(edits, query)
    for durable in least_durable..=edits.size {
      expect book.dependency(query, durable) == if needed > durable { needed } else { none }
    }
  }
}
