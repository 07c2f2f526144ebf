// The player's own character, who works through the signs that she's been asked for, and then
// through the copybook's.
import ./bucket { Bucket }
import ./job { Job, Placement }
import ./pavement { Pavement }
import ./practice { Practice }
import ./square { Place }
import ./units { ml, ticks_per_second }

pub const ladle_ml = 2000
pub const pond_trip = 6 * ticks_per_second
const pace = 3

pub type Activity = resting | writing(Job) | fetching(ticks_left: Int)

pub type Calligrapher {
  pub readonly place: Place = square.center,
  pub readonly activity: Activity = :resting,
  pub readonly requests: List<Placement> = [],
  pub readonly wants_water: Bool = false,
}
  // A request isn't still waiting once it's in her hand.
  claim every request in @requests { not @is_writing_on(request.place) }
  // No stone has two requests.
  claim every i, one in @requests {
    every j, other in @requests { i == j or one.place != other.place }
  }

pub fn Calligrapher.new() -> Calligrapher { Calligrapher {} }

pub fn Calligrapher.current_job(self) -> Job? {
  if @activity is :writing(current) { current } else { none }
}

pub spec fn Calligrapher.is_writing_on(self, place: Place) -> Bool {
  @current_job()?.target.place == place
}

// Whether she's neither writing on a stone nor going to.
pub spec fn Calligrapher.leaves_alone(self, place: Place) -> Bool {
  not @is_writing_on(place) and every request in @requests { request.place != place }
}

// Whether she leaves a stone to the helper who's `busy` on it. Only a request to write over a sign
// that they began unasked can be waiting there.
pub spec fn Calligrapher.makes_way_for(self, busy: Job) -> Bool {
  not @is_writing_on(busy.target.place) and every request in @requests {
    request.place != busy.target.place or (not busy.is_asked and request.kind != busy.target.kind)
  }
}

// Whether a request is waiting for her, or is in her hand.
pub spec fn Calligrapher.owes(self, request: Placement) -> Bool {
  @requests.has(request)
    or (@current_job() is some(busy) and busy.is_asked and busy.target == request)
}

// The sign in her hand, if it's from the copybook.
pub spec fn Calligrapher.copying(self) -> Placement? {
  if @current_job() is some(busy) and not busy.is_asked { busy.target } else { none }
}

pub fn Calligrapher.request_at(self, place: Place) -> Placement? {
  @requests.first_where(request => request.place == place)
}

// Asking for the same stone again changes the request, which keeps its turn.
pub fn Calligrapher.ask(edit self, request: Placement) {
  proved require not @is_writing_on(request.place)
  claim @activity == old @activity and @wants_water == old @wants_water
  claim every other: Placement {
    @requests.has(other)
      == if other.place == request.place { other == request } else { (old @requests).has(other) }
  }

  match @requests.find_where(earlier => earlier.place == request.place) {
    some(turn) => @requests[turn] = request
    none => @requests.push(request)
  }
}

pub fn Calligrapher.cancel(edit self, place: Place) {
  claim @activity == old @activity and @wants_water == old @wants_water
  claim every request: Placement {
    @requests.has(request) == ((old @requests).has(request) and request.place != place)
  }

  @requests.retain(request => request.place != place)
}

// She finishes the sign in hand before she goes.
pub fn Calligrapher.send_for_water(edit self) { @wants_water = true }

// Drops what she's doing, but remembers the signs that she hasn't begun.
pub fn Calligrapher.take_cover(edit self) {
  @activity = :resting
  @wants_water = false
}

// What she leaves in a bucket that held `water`, in the tick since she was `earlier`.
pub spec fn Calligrapher.water_left(
  self,
  earlier: Calligrapher,
  skill: Practice,
  water: Int,
) -> Int {
  match (earlier.activity, @activity) {
    (:resting, :writing(begun)) => water - skill.cost(begun.target.kind)
    (:fetching(ticks_left), :resting) if ticks_left <= 1 =>
      min(water + ladle_ml * ml, bucket.capacity)
    else => water
  }
}

// Whether she has begun `entry` or found `water` too little for it, just if she was free when she
// was `earlier`. If a request was waiting, she has begun one or it waits still.
pub spec fn Calligrapher.has_considered(
  self,
  entry: Placement?,
  earlier: Calligrapher,
  skill: Practice,
  water: Int,
) -> Bool {
  if earlier.activity != :resting or earlier.wants_water {
    return @copying() is none or @copying() == earlier.copying()
  }

  if not earlier.requests.is_empty() {
    return @copying() is none and (not @requests.is_empty() or @current_job()?.is_asked == true)
  }

  next = entry else return @activity == :resting and @requests.is_empty()
  is_too_dear = @activity == :resting and @wants_water and water < skill.cost(next.kind)
  @requests.is_empty() and (@copying() == next or is_too_dear)
}

// Does one tick's work, and returns the sign that it finished, if any. She begins `entry`, which is
// from the copybook, only if she has nothing else to do. `taken` has the stones in helpers' hands.
pub fn Calligrapher.work(
  edit self,
  entry: Placement?,
  taken: [Place],
  skill: Practice,
  edit ground: Pavement,
  edit pail: Bucket,
) -> Placement? {
  claim result == if @current_job() is none { (old self).current_job()?.target } else { none }
  claim if result is not none {
    (old self).current_job() is some(earlier) and job.is_completed_on(earlier, ground)
  }

  claim if @current_job() is some(current) { not current.is_finished() }
  claim every request: Placement {
    @owes(request) == ((old self).owes(request) and result != request)
  }

  claim every request in @requests { (old @requests).has(request) }

  // No new sign is begun ahead of a rewrite that she could begin.
  claim if old @activity == :resting and @current_job() is some(begun) {
    ground.kind_at(begun.target.place) == begun.target.kind or every request in old @requests {
      taken.has(request.place) or ground.kind_at(request.place) != request.kind
    }
  }

  claim if @current_job() is some(current) {
    current.target == (old self).current_job()?.target
      or if current.is_asked {
        not taken.has(current.target.place)
      } else {
        current.target == entry
      }
  }

  claim @has_considered(entry, old self, skill, pail.water)
  claim ground == old ground or job.is_next_stroke((old self).current_job(), old ground, ground)
  claim pail.water == @water_left(old self, skill, old pail.water)
  claim job.is_true_report(result, (old self).current_job(), old ground, ground)

  match copy @activity {
    :resting => @begin_next(entry, taken, skill, ground, edit pail)
    :fetching(ticks_left) => @carry_water(ticks_left - 1, edit pail)
    :writing(current) => return @write(current, edit ground)
  }

  none
}

// Upkeep comes first, since a new sign loses nothing by waiting. A request to write over a sign has
// to wait while a helper is rewriting that.
fn Calligrapher.next_request(self, taken: [Place], ground: Pavement) -> Placement? {
  free = @requests.filter(request => not taken.has(request.place))
  free.first_where(request => ground.kind_at(request.place) == request.kind) else free.first()
}

fn Calligrapher.begin_next(
  edit self,
  entry: Placement?,
  taken: [Place],
  skill: Practice,
  ground: Pavement,
  edit pail: Bucket,
) {
  if @wants_water {
    @activity = :fetching(pond_trip)
    return
  }

  is_asked = not @requests.is_empty()
  next = (if is_asked { @next_request(taken, ground) } else { entry }) else return
  if job.begin(next, is_asked, @place, skill, edit pail) is some(begun) {
    @cancel(next.place)
    @place = next.place
    @activity = :writing(begun)
  } else {
    @send_for_water()
  }
}

fn Calligrapher.carry_water(edit self, ticks_left: Int, edit pail: Bucket) {
  if ticks_left > 0 {
    @activity = :fetching(ticks_left)
    return
  }

  pail.fill(ladle_ml * ml)
  @activity = :resting
  @wants_water = false
}

fn Calligrapher.write(edit self, take current: Job, edit ground: Pavement) -> Placement? {
  proved require @is_writing_on(current.target.place)

  current.advance(pace, edit ground)
  if current.is_finished() {
    @activity = :resting
    return current.target
  }

  @activity = :writing(current)
  none
}
