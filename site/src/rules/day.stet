// One day in the park. A day reads the calligrapher's practice, but has no way to change it.
import ./bucket { Bucket }
import ./calligrapher { Calligrapher }
import ./copybook { Page }
import ./engine { Engine }
import ./helpers { Helper, Situation }
import ./job { Job, Placement }
import ./kinds { Kind }
import ./pavement { Pavement }
import ./practice { Practice }
import ./sign { DryingRate }
import ./sky { Sky }
import ./square { Place, Reach, stone_count }
import ./tick_lemmas
import ./tick_rules
import ./units { ticks_per_second }

const first_day_seconds = 120
const extra_seconds_per_reach = 12
const rainfall = bucket.capacity / 100

pub type Refusal = unswept | unlearned | in_hand | nothing_there | evening | nothing_to_follow

pub type Day {
  pub readonly number: Int,
  pub readonly reach: Reach,
  pub readonly sky: Sky,
  pub readonly has_begun: Bool = false,
  pub readonly is_following: Bool = false,
  // The stones that have been wiped since Follow was switched on.
  pub readonly passed_over: Set<Place> = Set(),
  pub readonly ground: Pavement = Pavement(),
  pub readonly bucket: Bucket = Bucket(),
  pub readonly calligrapher: Calligrapher = Calligrapher(),
  pub readonly crew: List<Helper> = [],
  pub readonly signs_finished: Int = 0,
  // What has been finished on each stone since it was last wiped, even if it has dried since.
  pub readonly arrangement: Page = Page(),
  pub readonly largest_crowd: Int = 0,
  // One for each onlooker in each tick.
  attention: Int = 0,
}
  // Each helper is a volunteer, and has a post to themselves.
  claim helpers.have_own_posts(@crew)
  claim @crew.size <= helpers.volunteers(@attention / ticks_per_second)
  // Two people never write on one stone.
  claim helpers.have_own_stones(@crew)
  claim every one in @crew {
    if one.job is some(busy) { @calligrapher.makes_way_for(busy) }
  }
  // Only she writes over a sign, and only when she's asked to. It's gone with her first stroke.
  claim every one in @crew {
    if one.job is some(busy) {
      not @ground.has_other_than(busy.target.place, busy.target.kind)
    }
  }
  claim if @calligrapher.current_job() is some(hers)
      and @ground.has_other_than(hers.target.place, hers.target.kind) {
        hers.is_asked and hers.strokes_done == 0
      }
  // No move earns applause or water by itself, or wets a stroke.
  claim every pub method except [tick] {
    @attention == old @attention
      and @bucket == old @bucket
      and every place, stone in @ground.stones {
        stone is none or stone == (old @ground).stones[place]
      }
  }

pub fn Day.new(number: Int, skill: Practice) -> Day {
  reach = square.reach_for(skill.total())
  seconds = first_day_seconds + extra_seconds_per_reach * reach
  Day { number, reach, sky: Sky(sky.forecast(number), seconds) }
}

// Each onlooker claps once a second.
pub fn Day.applause(self) -> Int { @attention / ticks_per_second }

pub fn Day.is_running(self) -> Bool { @has_begun and not @sky.is_evening() }

// Every sign that's being written now.
pub fn Day.jobs(self) -> List<Job> {
  claim every busy: Job {
    result.has(busy)
      == (@calligrapher.current_job() == busy or any one in @crew { one.job == busy })
  }

  var all = @crew.filter_map(one => one.job)
  if @calligrapher.current_job() is some(hers) { all.push(hers) }
  all
}

pub fn Day.job_at(self, place: Place) -> Job? {
  @jobs().first_where(busy => busy.target.place == place)
}

// Asks for `kind` on a bare stone, or for the sign that's already there to be rewritten. The sun
// waits for the morning's first request.
pub fn Day.ask(edit self, place: Place, kind: Kind, skill: Practice) {
  claim if fails { identical(self, old self) }

  @add_request(place, @ground.kind_at(place) else kind, skill)
}

// All that the player asks for comes through here. If the stone has a sign of another kind, it's a
// request to write over that, which stays until the first stroke.
pub fn Day.add_request(edit self, place: Place, kind: Kind, skill: Practice) {
  claim if fails { identical(self, old self) }

  // It isn't a wipe, so the pavement, the arrangement and what's passed over stay as they are.
  claim if succeeds {
    @calligrapher.requests.has(Placement { place, kind })
      and identical(self, Day { ..old self, calligrapher: @calligrapher, has_begun: true })
  }

  @check_free(place)
  if not skill.knows(kind) { fail Refusal.unlearned }
  @calligrapher.ask(Placement { place, kind })
  @has_begun = true
}

// Switching it on starts the day.
pub fn Day.toggle_follow(edit self, page: Page) {
  spec can_start = not (old @sky).is_evening()
    and any entry in page.entries { square.is_swept(entry.place, old @reach) }

  claim succeeds == (old @is_following or can_start)
  claim if fails {
    identical(self, old self)
  } else {
    @is_following != old @is_following and @has_begun and @passed_over.size == 0
  }

  if not @is_following {
    if @sky.is_evening() { fail Refusal.evening }
    if not page.entries.any(entry => square.is_swept(entry.place, @reach)) {
      fail Refusal.nothing_to_follow
    }
  }

  @is_following = not @is_following
  @passed_over.clear()
  @has_begun = true
}

// Whether an entry of the page that's being followed is waiting to be written.
pub fn Day.is_open(self, entry: Placement, skill: Practice) -> Bool {
  claim result == tick_rules.is_open(entry, self, skill)

  @ground.stones[entry.place] is none
    and square.is_swept(entry.place, @reach)
    and skill.knows(entry.kind)
    and not @passed_over.has(entry.place)
    and @calligrapher.request_at(entry.place) is none
    and @job_at(entry.place) is none
}

fn Day.lowest_open(self, plan: Page, skill: Practice) -> Placement? {
  claim result == plan.entries.first_where(entry => tick_rules.is_open(entry, self, skill))

  for entry in plan.entries {
    if @is_open(entry, skill) { return entry }
  }

  none
}

// Clears a stone of its sign, of any request for one, and of its entry in `plan` if that's open.
pub fn Day.wipe(edit self, place: Place, skill: Practice, plan: Page) {
  claim if fails { identical(self, old self) }
  claim if succeeds and @is_following {
    every other: Place {
      @passed_over.has(other) == (other == place or (old @passed_over).has(other))
    }
  }

  @check_free(place)
  is_faint = plan.entries.any(entry => entry.place == place and @is_open(entry, skill))
  if @ground.kind_at(place) is none and @calligrapher.request_at(place) is none and not is_faint {
    fail Refusal.nothing_there
  }

  @ground.wipe(place)
  @calligrapher.cancel(place)
  @arrangement.remove(place)
  if @is_following { @passed_over.add(place) }
}

fn Day.check_free(self, place: Place) {
  if @sky.is_evening() { fail Refusal.evening }
  if not square.is_swept(place, @reach) { fail Refusal.unswept }
  if @job_at(place) is not none { fail Refusal.in_hand }
}

pub fn Day.can_fetch_water(self) -> Bool {
  @is_running()
    and not @sky.is_raining()
    and not @calligrapher.wants_water
    and @bucket.water < bucket.capacity
}

pub fn Day.fetch_water(edit self) {
  if @can_fetch_water() { @calligrapher.send_for_water() }
}

pub fn Day.end(edit self) {
  claim @sky.is_evening() and @ground.is_bare() and @jobs().is_empty()

  @sky.skip_to_evening()
  @is_following = false
  @ground = Pavement()
  @calligrapher = Calligrapher()
  @crew.clear()
}

// Moves on by one tick, and returns the signs that were finished in it. `plan` is the page to
// follow.
pub fn Day.tick(edit self, skill: Practice, plan: Page) -> List<Placement> {
  proved require @ground.has_begun_to_dry()
  claim @ground.has_begun_to_dry()
  claim @attention == old @attention + tick_rules.attention_earned(old self, self)
  claim @signs_finished == old @signs_finished + result.size
  claim @sky.weather == old @sky.weather and @sky.sunset == old @sky.sunset
  claim if old @is_running() {
    @sky.tick == old @sky.tick + 1
  } else {
    identical(self, old self) and result.is_empty()
  }

  claim if old @is_running() and (@sky.is_evening() or @sky.is_raining()) {
    fallen = if @sky.is_evening() { 0 } else { rainfall }
    @ground.is_bare()
      and @jobs().is_empty()
      and result.is_empty()
      and @bucket.water == min(old @bucket.water + fallen, bucket.capacity)
  }

  claim if tick_rules.is_dry(old self, self) {
    tick_rules.dries_every_sign(old self, self)
      and tick_rules.accounts_for_water(old self, self, skill)
      and helpers.is_staffed(@crew, old @ground, helpers.volunteers(@applause()))
      and tick_rules.puts_helpers_to_work(old self, self, skill)
      and tick_rules.keeps_requests(old self, @calligrapher, @crew, result)
      and tick_rules.lists_once(result, tick_rules.finished_signs(old self, self))
  }

  claim tick_rules.only_rewrite(@crew, old self)
  claim tick_rules.follows(plan, old self, self, skill)
  claim @passed_over == old @passed_over
  claim if @is_following != old @is_following { @sky.is_evening() and not @is_following }

  if not @is_running() { return [] }
  @sky.advance()
  if @sky.is_evening() {
    @end()
    return []
  }

  if @sky.is_raining() {
    @rain()
    return []
  }

  running = Engine(@ground)
  rates = running.drying_rates(@sky)
  @collect(running)
  var finished = @let_helpers_work(running, rates, skill)
  spec choosing = self
  entry = @lowest_open(plan, skill)
  taken = @crew.filter_map(one => one.job?.target.place)
  if @calligrapher.work(entry, taken, skill, edit @ground, edit @bucket) is some(hers) {
    finished.push(hers)
  }

  spec written = @ground
  prove tick_rules.keeps_requests(old self, @calligrapher, @crew, finished)
  prove tick_rules.lists_once(finished, written.all_just_finished())
  @ground.dry_all(rates)
  @signs_finished += finished.size
  @arrangement.put_all(finished)
  proof tick_lemmas.writing_then_drying(old self, written, self, rates)
  proof tick_lemmas.choice_follows(plan, old self, choosing, self, skill)
  finished
}

// On a pavement that's wet all over, there's no telling a stroke from the stone.
fn Day.rain(edit self) {
  @ground = Pavement()
  @calligrapher.take_cover()
  @crew.clear()
  @bucket.fill(rainfall)
}

fn Day.collect(edit self, running: Engine) {
  crowd = running.onlookers()
  @attention += if @sky.has_rainbow() { 2 * crowd } else { crowd }
  @largest_crowd = max(@largest_crowd, crowd)
  @bucket.fill(running.refill())
}

// A helper who has lost their Pupil leaves, and hands back any request that they'd taken over.
fn Day.change_shift(edit self) {
  claim identical(self, Day { ..old self, calligrapher: @calligrapher, crew: @crew })
  claim @calligrapher.activity == old @calligrapher.activity
  claim @calligrapher.wants_water == old @calligrapher.wants_water
  claim helpers.is_staffed(@crew, @ground, helpers.volunteers(@applause()))
  claim every one in old @crew {
    if @ground.working(one.post) == :pupil { @crew.has(one) }
  }

  claim every one in @crew { one.job is none or (old @crew).has(one) }
  claim tick_rules.keeps_requests(old self, @calligrapher, @crew, [])

  willing = helpers.volunteers(@applause())
  for turn, one in @crew {
    invariant every request: Placement {
      is_returned = any i in 0..turn {
        @crew[i].request() == request and @ground.working(@crew[i].post) != :pupil
      }

      @calligrapher.requests.has(request)
        == ((old @calligrapher).requests.has(request) or is_returned)
    }

    if @ground.working(one.post) != :pupil and one.request() is some(request) {
      @calligrapher.ask(request)
    }
  }

  helpers.take_posts(edit @crew, @ground, willing)
}

fn Day.let_helpers_work(
  edit self,
  running: Engine,
  rates: [DryingRate],
  skill: Practice,
) -> List<Placement> {
  proved require @ground.has_begun_to_dry()
  claim identical(self, Day {
    ..old self,
    ground: @ground,
    bucket: @bucket,
    calligrapher: @calligrapher,
    crew: @crew,
  })

  claim @calligrapher.activity == old @calligrapher.activity
  claim @calligrapher.wants_water == old @calligrapher.wants_water
  claim helpers.is_staffed(@crew, old @ground, helpers.volunteers(@applause()))
  claim every place in 0..stone_count {
    @ground.stones[place] == (old @ground).stones[place] or any one in old @crew {
      one.job is some(busy)
        and busy.target.place == place
        and busy.has_added_stroke((old @ground).stones[place], @ground.stones[place], 0)
    }
  }

  claim @bucket.water == old @bucket.water - @crew.sum(one => one.spending(old @crew, skill))
  claim tick_rules.lists_once(result, @ground.all_just_finished())
  claim tick_rules.keeps_requests(old self, @calligrapher, @crew, result)
  claim tick_rules.only_rewrite(@crew, old self)
  claim every turn, one in @crew {
    tick_rules.takes_turn(one, @crew[..turn], old self, rates, skill, old @bucket.water)
  }

  @change_shift()
  var situation = Situation { rates, in_hand: @jobs().map(busy => busy.target.place) }
  var finished = List<Placement>()
  spec posted = @crew
  prove every one in posted { one.was_idle(old @crew) == (one.job is none) }
  for turn, edit one in @crew {
    // The claims above hold of the helpers who have had their turn.
    invariant @crew.size == posted.size and every i in turn..posted.size { @crew[i] == posted[i] }
    invariant every place in 0..stone_count {
      @ground.stones[place] == (old @ground).stones[place] or any i in 0..turn {
        posted[i].job is some(busy)
          and busy.target.place == place
          and busy.has_added_stroke((old @ground).stones[place], @ground.stones[place], 0)
      }
    }

    invariant @bucket.water
      == old @bucket.water - @crew[..turn].sum(other => other.spending(old @crew, skill))
    invariant tick_rules.lists_once(finished, @ground.all_just_finished())
    invariant every place in 0..stone_count {
      situation.in_hand.has(place) == tick_rules.is_taken(place, old self, @crew[..turn])
    }

    invariant every i in 0..turn {
      tick_rules.takes_turn(@crew[i], @crew[..i], old self, rates, skill, old @bucket.water)
    }

    // Nobody can begin on a stone that's in someone else's hands.
    invariant helpers.have_own_stones(@crew)
    invariant every other in @crew {
      if other.job is some(busy) {
        situation.in_hand.has(busy.target.place) and @calligrapher.makes_way_for(busy)
      }
    }

    invariant if @calligrapher.current_job() is some(hers) {
      situation.in_hand.has(hers.target.place)
    }

    invariant tick_rules.keeps_requests(old self, @calligrapher, @crew, finished)
    invariant tick_rules.only_rewrite(@crew, old self)

    spec ahead = @crew[..turn]
    if one.job is none {
      one.look_for_work(@ground, situation, @calligrapher.requests, skill, edit @bucket)
      proof tick_lemmas.choice_is_a_turn(one, ahead, old self, @ground, situation, skill)
      if one.job is some(begun) {
        // Nobody else needs to spend water on this stone now.
        situation.in_hand.push(begun.target.place)
        if begun.is_asked { @calligrapher.cancel(begun.target.place) }
      }
    } else {
      post = running.at(one.post) else panic("a helper's Pupil is working")
      if one.write(post.strength, edit @ground) is some(done) { finished.push(done) }
    }

    prove tick_rules.takes_turn(one, ahead, old self, rates, skill, old @bucket.water)
    prove every i in 0..=turn { identical(@crew[..i], ahead[..i]) }
  }

  finished
}
