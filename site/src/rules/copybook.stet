// The player's plans for the square: a page for every day, and one for each weather.
import json { Json }
import ./job { Placement }
import ./kinds { Kind }
import ./sky { Weather }
import ./square { Place }

// An entry's number is its position, counting from 1.
pub type Page { pub readonly entries: List<Placement> = [] }
  // No stone is on a page twice.
  claim every i, one in @entries {
    every j, other in @entries { i == j or one.place != other.place }
  }

pub fn Page.new() -> Page { Page {} }

pub fn Page.is_empty(self) -> Bool { @entries.is_empty() }

pub fn Page.position_of(self, place: Place) -> Size? {
  @entries.find_where(entry => entry.place == place)
}

// A new entry goes last, and a changed one keeps its number.
spec fn Page.is_with(self, entry: Placement, earlier: Page) -> Bool {
  if every other in earlier.entries { other.place != entry.place } {
    @entries == earlier.entries + [entry]
  } else {
    @entries.size == earlier.entries.size and every i, was in earlier.entries {
      @entries[i] == if was.place == entry.place { entry } else { was }
    }
  }
}

pub fn Page.put(edit self, entry: Placement) {
  claim @is_with(entry, old self)

  match @position_of(entry.place) {
    some(position) => @entries[position] = entry
    none => @entries.push(entry)
  }
}

pub fn Page.put_all(edit self, entries: [Placement]) {
  for entry in entries { @put(entry) }
}

pub fn Page.remove(edit self, place: Place) {
  claim @entries == (old @entries).filter(entry => entry.place != place)

  @entries.retain(entry => entry.place != place)
}

pub type Heading = everyday | weather(Weather)

pub const headings: List<Heading> = [Heading.everyday] + Weather.all.map(it => Heading.weather(it))

pub fn Heading.name(self) -> Str {
  match self {
    :everyday => "everyday"
    :weather(weather) => weather.name
  }
}

pub fn Heading.title(self) -> Str {
  match self {
    :everyday => "Everyday"
    :weather(weather) => weather.title
  }
}

pub type Edit = put(Placement) | remove(Place) | clear | copy_from(Heading) | keep(Page)

pub type Copybook { pages: Map<Heading, Page> = Map() }

pub fn Copybook.new() -> Copybook {
  claim every heading: Heading { result.page(heading).is_empty() }

  Copybook {}
}

pub fn Copybook.page(self, heading: Heading) -> Page { @pages.get(heading) else Page() }

pub fn Copybook.heading_for(self, weather: Weather) -> Heading {
  if @page(:weather(weather)).is_empty() { :everyday } else { :weather(weather) }
}

pub fn Copybook.page_for(self, weather: Weather) -> Page {
  spec own = @page(:weather(weather))
  claim result == if own.entries.size > 0 { own } else { @page(:everyday) }

  @page(@heading_for(weather))
}

// This is the only way in which a copybook changes.
pub fn Copybook.apply(edit self, heading: Heading, change: Edit) {
  claim every other: Heading { other == heading or @page(other) == (old self).page(other) }
  claim match change {
    :put(entry) => @page(heading).is_with(entry, (old self).page(heading))
    :remove(place) =>
      @page(heading).entries == (old self).page(heading).entries.filter(it => it.place != place)
    :clear => @page(heading).is_empty()
    :copy_from(source) => @page(heading) == (old self).page(source)
    :keep(arrangement) => @page(heading) == arrangement
  }

  var edited = @page(heading)
  match change {
    :put(entry) => edited.put(entry)
    :remove(place) => edited.remove(place)
    :clear => edited = Page()
    :copy_from(source) => edited = @page(source)
    :keep(arrangement) => edited = arrangement
  }

  @pages[heading] = edited
}

// An entry as it's saved. Each names its page, so that it can be read whatever becomes of the rest.
pub data SavedEntry { page: Text, stone: Text, sign: Kind }
pub SavedEntry is Json

pub Copybook is Json

pub Copybook is StandIn {
  fn stand_in(self) -> List<SavedEntry> {
    headings.flat_map(heading => @page(heading).entries.map(entry => SavedEntry {
      page: heading.name(),
      stone: square.name(entry.place),
      sign: entry.kind,
    }))
  }

  fn from_stand_in(take entries: List<SavedEntry>) -> Copybook? {
    book = from_saved(entries)
    kept = headings.sum(heading => book.page(heading).entries.size)
    if kept == entries.size { book } else { none }
  }
}

// Leaves out an entry that names no page or no stone, or a stone that its page already has.
pub fn from_saved(entries: [SavedEntry]) -> Copybook {
  var book = Copybook()
  for entry in entries {
    heading = headings.first_where(it => it.name() == entry.page) else continue
    place = square.named(entry.stone) else continue
    if book.page(heading).position_of(place) is none {
      book.apply(heading, :put(Placement { place, kind: entry.sign }))
    }
  }

  book
}
