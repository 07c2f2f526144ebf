// What's saved in the browser. Only the practice in it makes the next day any easier.
import json { Json }
import ./day { Day }
import ./kinds { Kind }
import ./practice { Practice }
import ./sky { Weather }

// The most signs of one kind that a save can hold.
pub const count_limit = 1_000_000_000

// One day of the diary. `order` rises from day to day, so that days which were saved apart can be
// put back in order.
pub data Line { weather: Weather, applause: Int, signs_finished: Int, order: Int = 0 }
pub Line is Json

pub data Diary { practice: Practice = Practice(), days: List<Line> = [] }
pub Diary is Json

// The line that goes after this diary's last.
pub fn Diary.line_for(self, today: Day) -> Line {
  latest = @days.last()?.order else 0
  Line {
    weather: today.sky.weather,
    applause: today.applause(),
    signs_finished: today.signs_finished,
    order: latest.checked_add(1) else latest,
  }
}

// A count stops at the limit, so that the page never takes its own save for a damaged one.
pub fn Diary.record_all(edit self, finished: [Kind]) {
  claim @days == old @days
  claim every kind: Kind {
    before = (old @practice).count(kind)
    earned = finished.count(other => other == kind)
    @practice.count(kind) == max(before, min(before + earned, 1_000_000_000))
  }

  for kind in finished {
    if @practice.count(kind) < count_limit { @practice.record(kind) }
  }
}

// All that the parts of a save hold between them.
pub fn sum(parts: [Diary]) -> Diary {
  claim every kind: Kind {
    result.practice.count(kind) == min(parts.sum(part => part.practice.count(kind)), 1_000_000_000)
  }

  claim is_permutation(result.days, parts.flat_map(part => part.days))
  claim every i in 1..result.days.size { result.days[i - 1].order <= result.days[i].order }

  var practice = Practice()
  for kind in Kind.all {
    count = min(parts.sum(part => part.practice.count(kind)), count_limit)
    practice.raise_to(kind, count)
  }

  Diary { practice, days: parts.flat_map(part => part.days).sorted_by(line => line.order) }
}

pub fn Diary.next_day(self) -> Int { @days.size + 1 }

pub fn Diary.best_applause(self) -> Int { @days.map(line => line.applause).max() else 0 }

pub fn Diary.best_applause_in(self, weather: Weather) -> Int? {
  @days.filter(line => line.weather == weather).map(line => line.applause).max()
}

// Each evening is stamped with the highest seal that its applause earns.
pub table Seal  | title: Str      | applause: Int {
  wet_brush     | "Wet Brush"     | 0
  early_riser   | "Early Riser"   | 1000
  park_regular  | "Park Regular"  | 3000
  crowd_stopper | "Crowd Stopper" | 7000
  puddle_poet   | "Puddle Poet"   | 15_000
  suns_rival    | "Sun's Rival"   | 30_000
  water_master  | "Water Master"  | 50_000
}

pub fn seal_for(applause: Int) -> Seal {
  Seal.all.last_where(seal => seal.applause <= applause) else :wet_brush
}

pub fn seal_after(applause: Int) -> Seal? { Seal.all.first_where(seal => seal.applause > applause) }

expect seal_for(999) == :wet_brush and seal_for(1000) == :early_riser
expect seal_after(1000) == :park_regular and seal_after(50_000) is none
