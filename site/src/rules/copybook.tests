import ./fixtures { at, book_of, listed, short_page }

test "a changed entry keeps its number, a removed one closes up, and a new one goes last" {
  var book = book_of(short_page)
  book.apply(:everyday, :put(Placement { place: at("D4"), kind: :spring }))
  book.apply(:everyday, :remove(at("A1")))
  book.apply(:everyday, :put(Placement { place: at("E4"), kind: :gather }))
  expect listed(book.page(:everyday)) == "Spring D4, Spring D3, Gather C4, Gather E4"
}

test "a copy outlasts the page that it came from" {
  var book = book_of(short_page)
  book.apply(:weather(:gale), :copy_from(:everyday))
  book.apply(:everyday, :clear)
  expect listed(book.page(:weather(:gale))) == "Gather D4, Gather A1, Spring D3, Gather C4"
  expect headings.filter(it => not book.page(it).is_empty()).map(it => it.title()) == ["Gale"]
}

test "today's page is its weather's, or Everyday if that's empty" {
  var book = book_of(short_page)
  book.apply(:weather(:sunny), :put(Placement { place: at("E4"), kind: :spring }))
  expect listed(book.page_for(:sunny)) == "Spring E4" and book.heading_for(:mild) == :everyday
  book.apply(:weather(:sunny), :remove(at("E4")))
  expect book.page_for(:sunny) == book.page(:everyday)
}
