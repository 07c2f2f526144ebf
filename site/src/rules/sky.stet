// The time of day and the weather.
import json { Json }
import ./units { ticks_per_second }

const shower_length = 7 * ticks_per_second
const gust_length = 24 * ticks_per_second

// The numbers are the water that a stroke loses in a tick, at noon and in the strongest gust.
pub table Weather | title: Str  | noon_sun: Size | top_wind: Size {
  mild            | "Mild"      | 48             | 14
  sunny           | "Sunny"     | 66             | 12
  showery         | "Showery"   | 36             | 20
  breezy          | "Breezy"    | 36             | 44
  overcast        | "Overcast"  | 24             | 18
  scorching       | "Scorching" | 96             | 8
  gale            | "Gale"      | 24             | 80
}

pub Weather is Json

// The weather goes round in a week.
pub fn forecast(day_number: Int) -> Weather {
  Weather.all[(day_number - 1).floor_mod(Weather.all.size)]
}

pub type Sky { pub readonly weather: Weather, pub readonly sunset: Int, pub readonly tick: Int = 0 }
  where 0 <= tick <= sunset and sunset > 0

pub fn Sky.new(weather: Weather, seconds: Int) -> Sky {
  require seconds > 0

  Sky { weather, sunset: seconds * ticks_per_second }
}

pub fn Sky.advance(edit self) {
  if not @is_evening() { @tick += 1 }
}

pub fn Sky.skip_to_evening(edit self) { @tick = @sunset }

pub fn Sky.is_evening(self) -> Bool { @tick == @sunset }

// The ticks at which the day's shower starts and stops, if it has one.
pub fn Sky.shower(self) -> (Int, Int)? {
  if @weather != :showery { return none }
  start = @sunset / 3
  (start, start + shower_length)
}

pub fn Sky.is_raining(self) -> Bool { @shower() is some((start, stop)) and start <= @tick < stop }

pub fn Sky.has_rainbow(self) -> Bool { @shower() is some((_, stop)) and stop <= @tick }

// The sun is a third as strong at dawn and dusk as it is at noon.
pub fn Sky.sun(self) -> Size { swell(@weather.noon_sun, @tick, @sunset) }

pub fn Sky.wind(self) -> Size { swell(@weather.top_wind, @tick % gust_length, gust_length) }

// Rises from a third of `peak`, reaches it halfway through `length`, and falls back.
fn swell(peak: Size, at: Int, length: Int) -> Size {
  from_nearer_end = min(at, length - at)
  peak * (length + 4 * from_nearer_end) / (3 * length)
}

expect forecast(1) == :mild and forecast(3) == :showery and forecast(8) == :mild

test "the sun peaks at noon" {
  suns = [0, 600, 1200, 2400].map(tick => Sky { weather: :mild, sunset: 2400, tick }.sun())
  expect suns == [16, 32, 48, 16]
}

test "a shower lasts seven seconds, and leaves a rainbow" (weather: Weather) {
  var today = Sky(weather, 120), rainy_ticks = 0
  while not today.is_evening() {
    today.advance()
    if today.is_raining() { rainy_ticks += 1 }
    expect today.has_rainbow() == (rainy_ticks > 0 and not today.is_raining())
  }

  expect rainy_ticks == if weather == :showery { 140 } else { 0 }
}
