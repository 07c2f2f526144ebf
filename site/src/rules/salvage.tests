import ./diary { Line }
import ./fixtures { book_of, short_page }
import ./job { Placement }
import ./sky { Weather }

type SoundCount = Int where 0 <= it <= 1_000_000_000
data SoundLine { weather: Weather, applause: u32, signs_finished: u16 }

fn count_text(kind: Kind, count: Int) -> Text { "[\"{kind.name}\", {count}]" }

fn diary_lines(lines: [SoundLine]) -> List<Line> {
  lines.map(it => Line {
    weather: it.weather,
    applause: it.applause,
    signs_finished: it.signs_finished,
  })
}

fn save_of(counts: [Text], lines: [Text]) -> Text {
  `{"practice": {"counts": [` + counts.join(", ") + `]}, "days": [` + lines.join(", ") + "]}"
}

fn counts_in(found: DiarySalvage) -> List<Int> {
  Kind.all.map(kind => found.diary.practice.count(kind))
}

fn salvaged(text: Str) -> DiarySalvage { read_diary(text) else panic("some of it can be read") }

// None of these is a count or a diary line. Those in the last row spoil the JSON around them too.
const ruins: List<Text> = [
  "null",
  "7",
  `"days"`,
  "[]",
  `{}`,
  `["dragon", 5]`,
  `["hush"]`,
  `["hush", -1]`,
  `["hush", 2.5]`,
  `["hush", "5"]`,
  `["hush", null]`,
  `["hush", -1e30]`,
  `["hush", 1, 2]`,
  `"\ud800"`,
  `{"weather": "mild"}`,
  `{"weather": "snow", "applause": 1, "signs_finished": 1}`,
  `{"weather": "mild", "applause": -1, "signs_finished": 1}`,
  `{"weather": "mild", "applause": 1, "signs_finished": -1}`,
  `{"weather": "mild", "applause": 1e30, "signs_finished": 1}`,
  `{"weather": "mild", "weather": "gale", "applause": 1, "signs_finished": 1}`,
  `["hush", NaN]`,
  `["hush", `,
  `{"weather": "mi`,
  "[",
  "]",
  `{`,
  "}",
  `"`,
  ",",
  "oops",
]

test "every sound count and line is kept among ruined ones, and just the damaged parts are named" (
  counts: Map<Kind, SoundCount>,
  lines: List<SoundLine>,
  bad_count: (u8, u8)?,
  bad_line: (u8, u8)?,
) {
  var count_texts = counts.map(count_text)
  var line_texts = diary_lines(lines).map(it => json.encode(it))
  if bad_count is some((at, ruin)) {
    count_texts.insert(Int(at) % (counts.size + 1), ruins[Int(ruin) % ruins.size])
  }

  if bad_line is some((at, ruin)) {
    line_texts.insert(Int(at) % (lines.size + 1), ruins[Int(ruin) % ruins.size])
  }

  found = read_diary(save_of(count_texts, line_texts))
    else DiarySalvage { diary: Diary {}, is_practice_damaged: true, is_diary_damaged: true }
  expect counts_in(found) == Kind.all.map(kind => counts.get(kind) else 0)
  expect found.diary.days == diary_lines(lines)
  expect found.is_practice_damaged == (bad_count is not none)
  expect found.is_diary_damaged == (bad_line is not none)
}

// Each way to drop, replace or add one character.
fn slips(text: Str) -> List<Text> {
  var all = List<Text>()
  for at in 0..text.size {
    for stray in ["", "[", "]", `{`, "}", `"`, `\`, ",", ":", "-", "x"] {
      all.extend([text[..at] + stray + text[at + 1..], text[..at] + stray + text[at..]])
    }
  }

  all
}

test "a slip anywhere in one count or line costs no other" {
  counts = [count_text(:gather, 500), count_text(:spring, 20), count_text(:canopy, 3)]
  days =
    [Weather.mild, :sunny, :gale].map(weather => Line { weather, applause: 90, signs_finished: 5 })
  lines = days.map(it => json.encode(it))
  harmed = each(0..3)
  for slip in slips(counts[harmed]) {
    var texts = copy counts
    texts[harmed] = slip
    found = salvaged(save_of(texts, lines))
    expect found.diary.days == days and not found.is_diary_damaged
    for i, count in [500, 20, 3] { expect i == harmed or counts_in(found)[i] == count }
  }

  for slip in slips(lines[harmed]) {
    var texts = copy lines
    texts[harmed] = slip
    found = salvaged(save_of(counts, texts))
    expect counts_in(found) == [500, 20, 3, 0, 0, 0, 0] and not found.is_practice_damaged
    expect found.diary.days.filter(it => it.weather != days[harmed].weather)
      == days.filter(it => it != days[harmed])
    expect found.diary.days.size == 3 or found.is_diary_damaged
  }
}

test "a count above a billion is read as a billion, however it's written" {
  written = each("1000000001", "9223372036854775807", "9223372036854775808", "1e30", "1e999")
  found = salvaged(save_of(["[\"gather\", {written}]", count_text(:spring, 1_000_000_000)], []))
  expect counts_in(found) == [1_000_000_000, 1_000_000_000, 0, 0, 0, 0, 0]
  expect found.is_practice_damaged and not found.is_diary_damaged
}

test "what the page saves reads back as sound" (
  counts: Map<Kind, SoundCount>,
  lines: List<SoundLine>,
  finished: List<Kind>,
) {
  var saved = Diary { days: diary_lines(lines) }
  for kind, count in counts { saved.practice.raise_to(kind, count) }
  saved.record_all(finished)
  expect read_diary(json.encode(saved)) == DiarySalvage { diary: saved }
}

// The Gathers and the days that are kept, and whether the practice and the diary are damaged.
fn summary(template: Str) -> (Int, Int, Bool, Bool)? {
  line = `{"weather": "mild", "applause": 9, "signs_finished": 5}`
  found = try read_diary(template.replace("COUNT", `["gather", 500]`).replace("LINE", line))
  (counts_in(found)[0], found.diary.days.size, found.is_practice_damaged, found.is_diary_damaged)
}

test summary {
  `{"practice": {"counts": [COUNT]}}`     => (500, 0, false, false)
  `{"practice": {"counts": [["gather", 500.0]]}}` => (500, 0, false, false)
  `{"days": [LINE]}`                      => (0, 1, false, false)
  `{"days": [LINE], "practice": {"counts": [COUNT]}, "theme": 2}` => (500, 1, false, false)
  `{"days": null, "practice": {"counts": [COUNT]}}` => (500, 0, false, true)
  `{"practice": 7, "days": [LINE]}`       => (0, 1, true, false)
  `{"practise": {"counts": [COUNT]}, "days": [LINE]}` => (500, 1, true, false)
  `{"practice": {"counts": [COUNT], "days": [LINE]}}` => (500, 1, false, true)
  `{"practice": {"counts": [COUNT, ["gather", 9]]}}` => (500, 0, true, false)
  `{"practice": {"counts": [COUNT]}, "days": [LINE, {"wea` => (500, 1, false, true)
  `{"practice": {"counts": [COUNT, ["spr` => (500, 0, true, true)
  `{"theme": 2}`                          => none
  "null"                                  => none
  ""                                      => none
}

test "the copybook that the page saves reads back as sound" (
  entries: List<(copybook.Heading, Placement)>,
) {
  var book = Copybook()
  for (heading, entry) in entries { book.apply(heading, :put(entry)) }
  found = read_copybook(json.encode(book))
  expect not found.is_damaged and copybook.headings.all(it => found.book.page(it) == book.page(it))
}

fn entry_text(page: Str, stone: Str, sign: Str) -> Text {
  json.fill(`{"page": ?, "stone": ?, "sign": ?}`, page, stone, sign)
}

fn short_page_texts() -> List<Text> {
  short_page.map(((stone, kind)) => entry_text("everyday", stone, kind.name))
}

test "a ruined entry of the copybook is left out, and the rest keep their order" {
  misfits = [
    entry_text("snow", "E4", "gather"),
    entry_text("everyday", "H4", "gather"),
    entry_text("everyday", "E4", "dragon"),
    entry_text("everyday", "D4", "spring"),
  ]
  for ruin in ruins + misfits {
    var texts = short_page_texts()
    texts.insert(2, ruin)
    expect read_copybook("[{texts.join(", ")}]")
      == BookSalvage { book: book_of(short_page), is_damaged: true }
  }
}

test "a slip anywhere in one entry of the copybook costs no other, and no loss goes untold" {
  harmed = each(0..4)
  var others = copy short_page
  _ = others.remove(harmed)
  for slip in slips(short_page_texts()[harmed]) {
    var texts = short_page_texts()
    texts[harmed] = slip
    found = read_copybook("[{texts.join(", ")}]")
    expect found.book == book_of(short_page) or (found.book == book_of(others) and found.is_damaged)
  }
}

test "a copybook that's cut short keeps the entries before the cut" {
  whole = json.encode(book_of(short_page))
  for cut in 0..whole.size {
    kept = whole[..cut].count("}")
    expect read_copybook(whole[..cut])
      == BookSalvage { book: book_of(short_page[..kept]), is_damaged: true }
  }
}

test "the text that's saved has these names, whatever the types are called" {
  var book = book_of([("D4", :gather), ("C4", :spring)])
  book.apply(:weather(:gale), :put(Placement { place: 0, kind: :hush }))
  book_text = `[{"page":"everyday","stone":"D4","sign":"gather"},`
    + `{"page":"everyday","stone":"C4","sign":"spring"},{"page":"gale","stone":"A1","sign":"hush"}]`
  expect json.encode(book) == book_text and read_copybook(book_text) == BookSalvage { book }

  part = Diary {
    practice: fixtures.practiced(:spring, 2),
    days: [Line { weather: :sunny, applause: 900, signs_finished: 5, order: 3 }],
  }

  part_text = `{"practice":{"counts":[["spring",2]]},`
    + `"days":[{"weather":"sunny","applause":900,"signs_finished":5,"order":3}]}`
  expect json.encode(part) == part_text and read_diary(part_text) == DiarySalvage { diary: part }
}
