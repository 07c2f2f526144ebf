// Helpers are onlookers who have picked up a brush. Each one keeps to a working Pupil sign.
import ./bucket { Bucket }
import ./job { Job, Placement }
import ./pavement { Pavement }
import ./practice { Practice }
import ./sign { DryingRate }
import ./square { Place, steps, stone_count }
import ./units { ticks_per_second }

pub const arm_length = 2

// A helper saves water by leaving a sign alone until it has only this long to go.
pub const worry_ticks = 12 * ticks_per_second

// Another volunteer steps forward as the day's applause reaches each of these.
pub const volunteer_applause = [60, 500, 1500, 3500, 7000, 14_000, 28_000]

pub fn volunteers(applause: Int) -> Size { volunteer_applause.count(needed => needed <= applause) }

pub fn can_reach(post: Place, place: Place) -> Bool { steps(post, place) <= arm_length }

// How fast each stone is drying, and the stones that someone is already writing on.
pub data Situation { rates: List<DryingRate>, in_hand: List<Place> } where rates.size == stone_count

// The ticks until the sign on a stone dries, if there's one that's free and within two steps.
spec fn time_left(place: Place, post: Place, ground: Pavement, situation: Situation) -> Int? {
  if steps(post, place) > 2 or situation.in_hand.has(place) { return none }
  found = try ground.stones[place]
  found.ticks_left(situation.rates[place])
}

spec fn dries_soonest(
  chosen: Placement,
  post: Place,
  ground: Pavement,
  situation: Situation,
) -> Bool {
  soonest = time_left(chosen.place, post, ground, situation) else return false
  ground.kind_at(chosen.place) == chosen.kind and every place in 0..stone_count {
    if time_left(place, post, ground, situation) is some(ticks) { soonest <= ticks }
  }
}

// Whether a helper at `post` has reason to begin this sign: it has 12 seconds or less to go, and no
// other has less. Several signs can be tied.
spec fn is_due(sign: Placement, post: Place, ground: Pavement, situation: Situation) -> Bool {
  ticks = time_left(sign.place, post, ground, situation) else return false
  ticks <= 12 * ticks_per_second and dries_soonest(sign, post, ground, situation)
}

// A helper has two excuses: every sign can wait, or one that's due costs more than `water`.
spec fn may_rest(
  post: Place,
  ground: Pavement,
  situation: Situation,
  skill: Practice,
  water: Int,
) -> Bool {
  all_can_wait(post, ground, situation) or any place in 0..stone_count {
    ground.kind_at(place) is some(kind)
      and is_due(Placement { place, kind }, post, ground, situation)
      and skill.cost(kind) > water
  }
}

spec fn all_can_wait(post: Place, ground: Pavement, situation: Situation) -> Bool {
  every place in 0..stone_count {
    if time_left(place, post, ground, situation) is some(ticks) { ticks > 12 * ticks_per_second }
  }
}

// Returns the sign that a helper at `post` should rewrite, or none if all of them can wait.
fn choose(post: Place, ground: Pavement, situation: Situation) -> Placement? {
  claim if result is some(chosen) { is_due(chosen, post, ground, situation) }

  // The harm to rule out is a helper who looks on while a sign within reach dries.
  claim (result is none) == all_can_wait(post, ground, situation)

  var chosen: Placement? = none, soonest = worry_ticks + 1
  for place in 0..stone_count {
    invariant every seen in 0..place {
      if time_left(seen, post, ground, situation) is some(ticks) { soonest <= ticks }
    }

    invariant soonest <= worry_ticks + 1 and (chosen is none) == (soonest > worry_ticks)
    invariant if chosen is some(best) {
      time_left(best.place, post, ground, situation) == soonest
        and ground.kind_at(best.place) == best.kind
    }

    if not can_reach(post, place) or situation.in_hand.has(place) { continue }
    found = ground.stones[place] else continue
    ticks_left = found.ticks_left(situation.rates[place])
    if ticks_left < soonest {
      chosen = Placement { place, kind: found.kind }
      soonest = ticks_left
    }
  }

  chosen
}

pub type Helper {
  pub readonly post: Place,
  pub readonly place: Place,
  pub readonly job: Job? = none,
}

pub fn Helper.new(post: Place) -> Helper { Helper { post, place: post } }

// The sign in hand, if the player asked for it.
pub fn Helper.request(self) -> Placement? {
  if @job is some(busy) and busy.is_asked { busy.target } else { none }
}

pub spec fn Helper.is_writing_on(self, place: Place) -> Bool { @job?.target.place == place }

// Whether this helper had nothing in hand when the crew was `earlier`, or wasn't yet in it.
pub spec fn Helper.was_idle(self, earlier: [Helper]) -> Bool {
  every other in earlier { other.post != @post or other.job is none }
}

pub spec fn Helper.spending(self, earlier: [Helper], skill: Practice) -> Int {
  if @job is some(begun) and @was_idle(earlier) { skill.cost(begun.target.kind) } else { 0 }
}

// A helper who was idle has begun a sign that's due, or else has an excuse.
pub spec fn Helper.has_chosen_well(
  self,
  ground: Pavement,
  situation: Situation,
  skill: Practice,
  water: Int,
) -> Bool {
  opaque

  match @job {
    some(begun) => is_due(begun.target, @post, ground, situation) and begun.strokes_done == 0
    none => may_rest(@post, ground, situation, skill, water)
  }
}

// A choice doesn't depend on the strokes that others have just added to the stones in their hands.
pub proof fn only_free_stones_matter(
  one: Helper,
  ground: Pavement,
  situation: Situation,
  other_ground: Pavement,
  other_situation: Situation,
  skill: Practice,
  water: Int,
) {
  require one.has_chosen_well(ground, situation, skill, water)
    and situation.rates == other_situation.rates
  require every place in 0..stone_count {
    is_taken = situation.in_hand.has(place)
    other_situation.in_hand.has(place) == is_taken
      and (is_taken or ground.stones[place] == other_ground.stones[place])
  }

  claim one.has_chosen_well(other_ground, other_situation, skill, water)

  prove every place in 0..stone_count {
    time_left(place, one.post, ground, situation)
      == time_left(place, one.post, other_ground, other_situation)
  }
}

// If the bucket is too low for the sign that will dry soonest, the helper waits for water. They
// take over a request to rewrite it, but not one to write another sign over it.
pub fn Helper.look_for_work(
  edit self,
  ground: Pavement,
  situation: Situation,
  requests: [Placement],
  skill: Practice,
  edit pail: Bucket,
) {
  require @job is none
  claim @post == old @post
  claim @has_chosen_well(ground, situation, skill, old pail.water)
  claim pail.water
    == old pail.water - if @job is some(begun) { skill.cost(begun.target.kind) } else { 0 }

  claim if @job is some(begun) { begun.is_asked == requests.has(begun.target) }

  sign = choose(@post, ground, situation) else return
  @job = job.begin(sign, is_asked: requests.has(sign), @place, skill, edit pail)
  if @job is not none { @place = sign.place }
}

// Does one tick's work, and returns the sign that it finished, if any. `strength` is the Pupil's.
pub fn Helper.write(edit self, strength: Int, edit ground: Pavement) -> Placement? {
  claim @post == old @post
  claim result == if @job is none { (old @job)?.target } else { none }
  claim if result is not none {
    old @job is some(earlier) and job.is_completed_on(earlier, ground)
  }

  claim if @job is some(going_on) {
    not going_on.is_finished()
      and going_on.target == (old @job)?.target
      and @request() == old @request()
  }

  claim ground == old ground or job.is_next_stroke(old @job, old ground, ground)
  claim job.is_true_report(result, old @job, old ground, ground)

  var current = try @job.take()
  current.advance(1 + strength, edit ground)
  if current.is_finished() { return current.target }
  @job = current
  none
}

pub spec fn have_own_posts(crew: [Helper]) -> Bool {
  every i, one in crew {
    every j, other in crew { i == j or one.post != other.post }
  }
}

pub spec fn have_own_stones(crew: [Helper]) -> Bool {
  every i, one in crew {
    every j, other in crew {
      if i != j and one.job is some(busy) { not other.is_writing_on(busy.target.place) }
    }
  }
}

// Each helper has a working Pupil to themselves, and no Pupil is vacant while a volunteer is spare.
pub spec fn is_staffed(crew: [Helper], ground: Pavement, willing: Int) -> Bool {
  is_every_post_taken = every place in 0..stone_count {
    if ground.working(place) == :pupil {
      any one in crew { one.post == place }
    }
  }

  have_own_posts(crew)
    and every one in crew { ground.working(one.post) == :pupil }
    and (crew.size == willing or (crew.size < willing and is_every_post_taken))
}

// Sends home each helper whose Pupil has a dry stroke, and finds one for each Pupil that's free.
pub fn take_posts(edit crew: List<Helper>, ground: Pavement, willing: Size) {
  proved require have_own_posts(crew) and crew.size <= willing
  claim is_staffed(crew, ground, willing)

  // Nobody at a working Pupil is disturbed, and a newcomer has nothing in hand.
  claim every one in old crew {
    if ground.working(one.post) == :pupil { crew.has(one) }
  }

  claim every one in crew { one.job is none or (old crew).has(one) }

  crew.retain(one => ground.working(one.post) == :pupil)
  for place in 0..stone_count {
    if crew.size >= willing { return }
    if ground.working(place) == :pupil and not crew.any(one => one.post == place) {
      crew.push(Helper(place))
    }
  }
}
