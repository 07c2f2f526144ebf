// The player's own character, who works through the signs that she's been asked for, and then
// through the copybook's.
import ./bucket { Bucket }
import ./job { Job, Order }
import ./pavement { Pavement }
import ./practice { Practice }
import ./square { Place }
import ./units { ml, ticks_per_second }

pub const ladle_ml = 2000
pub const pond_trip = 6 * ticks_per_second
const pace = 3

pub type Activity = resting | writing(Job) | fetching(ticks_left: Int)

pub type Calligrapher {
  pub readonly place: Place = square.center,
  pub readonly activity: Activity = :resting,
  pub readonly orders: List<Order> = [],
  pub readonly wants_water: Bool = false,
}
  // A request isn't still waiting once it's in her hand.
  claim every order in @orders { not @is_writing_on(order.place) }
  // No stone has two requests.
  claim every i, one in @orders {
    every j, other in @orders { i == j or one.place != other.place }
  }

pub fn Calligrapher.new() -> Calligrapher { Calligrapher {} }

pub fn Calligrapher.current_job(self) -> Job? {
  if @activity is :writing(current) { current } else { none }
}

pub spec fn Calligrapher.is_writing_on(self, place: Place) -> Bool {
  @current_job()?.order.place == place
}

// Whether she's neither writing on a stone nor going to.
pub spec fn Calligrapher.leaves_alone(self, place: Place) -> Bool {
  not @is_writing_on(place) and every order in @orders { order.place != place }
}

// Whether she leaves a stone to the helper who's `busy` on it. Only a request to write over a sign
// that they began unasked can be waiting there.
pub spec fn Calligrapher.makes_way_for(self, busy: Job) -> Bool {
  not @is_writing_on(busy.order.place) and every order in @orders {
    order.place != busy.order.place or (not busy.is_asked and order.kind != busy.order.kind)
  }
}

// Whether a request is waiting for her, or is in her hand.
pub spec fn Calligrapher.owes(self, order: Order) -> Bool {
  @orders.has(order) or (@current_job() is some(busy) and busy.is_asked and busy.order == order)
}

// The sign in her hand, if it's from the copybook.
pub spec fn Calligrapher.copying(self) -> Order? {
  if @current_job() is some(busy) and not busy.is_asked { busy.order } else { none }
}

pub fn Calligrapher.order_at(self, place: Place) -> Order? {
  @orders.first_where(order => order.place == place)
}

// Asking for the same stone again changes the request, which keeps its turn.
pub fn Calligrapher.ask(edit self, order: Order) {
  proved require not @is_writing_on(order.place)
  claim @activity == old @activity and @wants_water == old @wants_water
  claim every other: Order {
    @orders.has(other)
      == if other.place == order.place { other == order } else { (old @orders).has(other) }
  }

  match @orders.find_where(earlier => earlier.place == order.place) {
    some(turn) => @orders[turn] = order
    none => @orders.push(order)
  }
}

pub fn Calligrapher.cancel(edit self, place: Place) {
  claim @activity == old @activity and @wants_water == old @wants_water
  claim every order: Order {
    @orders.has(order) == ((old @orders).has(order) and order.place != place)
  }

  @orders.retain(order => order.place != place)
}

// She finishes the sign in hand before she goes.
pub fn Calligrapher.send_for_water(edit self) { @wants_water = true }

// Drops what she's doing, but remembers the signs that she hasn't begun.
pub fn Calligrapher.take_cover(edit self) {
  @activity = :resting
  @wants_water = false
}

// What she leaves in a bucket that held `water`, in the tick since she was `earlier`.
pub spec fn Calligrapher.water_left(
  self,
  earlier: Calligrapher,
  skill: Practice,
  water: Int,
) -> Int {
  match (earlier.activity, @activity) {
    (:resting, :writing(begun)) => water - skill.cost(begun.order.kind)
    (:fetching(ticks_left), :resting) if ticks_left <= 1 =>
      min(water + ladle_ml * ml, bucket.capacity)
    else => water
  }
}

// Whether she has begun `entry` or found `water` too little for it, just if she was free when she
// was `earlier`. If a request was waiting, she has begun one or it waits still.
pub spec fn Calligrapher.has_considered(
  self,
  entry: Order?,
  earlier: Calligrapher,
  skill: Practice,
  water: Int,
) -> Bool {
  if earlier.activity != :resting or earlier.wants_water {
    return @copying() is none or @copying() == earlier.copying()
  }

  if not earlier.orders.is_empty() {
    return @copying() is none and (not @orders.is_empty() or @current_job()?.is_asked == true)
  }

  next = entry else return @activity == :resting and @orders.is_empty()
  is_too_dear = @activity == :resting and @wants_water and water < skill.cost(next.kind)
  @orders.is_empty() and (@copying() == next or is_too_dear)
}

// Does one tick's work, and returns the sign that it finished, if any. She begins `entry`, which is
// from the copybook, only if she has nothing else to do. `taken` has the stones in helpers' hands.
pub fn Calligrapher.work(
  edit self,
  entry: Order?,
  taken: [Place],
  skill: Practice,
  edit ground: Pavement,
  edit pail: Bucket,
) -> Order? {
  claim result == if @current_job() is none { (old self).current_job()?.order } else { none }
  claim if result is not none {
    (old self).current_job() is some(earlier) and job.is_completed_on(earlier, ground)
  }

  claim if @current_job() is some(current) { not current.is_finished() }
  claim every order: Order { @owes(order) == ((old self).owes(order) and result != order) }
  claim every order in @orders { (old @orders).has(order) }

  // No new sign is begun ahead of a rewrite that she could begin.
  claim if old @activity == :resting and @current_job() is some(begun) {
    ground.kind_at(begun.order.place) == begun.order.kind or every order in old @orders {
      taken.has(order.place) or ground.kind_at(order.place) != order.kind
    }
  }

  claim if @current_job() is some(current) {
    current.order == (old self).current_job()?.order
      or if current.is_asked { not taken.has(current.order.place) } else { current.order == entry }
  }

  claim @has_considered(entry, old self, skill, pail.water)
  claim ground == old ground or job.is_next_stroke((old self).current_job(), old ground, ground)
  claim pail.water == @water_left(old self, skill, old pail.water)
  claim job.is_true_report(result, (old self).current_job(), old ground, ground)

  match copy @activity {
    :resting => @begin_next(entry, taken, skill, ground, edit pail)
    :fetching(ticks_left) => @carry_water(ticks_left - 1, edit pail)
    :writing(current) => return @write(current, edit ground)
  }

  none
}

// Upkeep comes first, since a new sign loses nothing by waiting. A request to write over a sign has
// to wait while a helper is rewriting that.
fn Calligrapher.next_request(self, taken: [Place], ground: Pavement) -> Order? {
  free = @orders.filter(order => not taken.has(order.place))
  free.first_where(order => ground.kind_at(order.place) == order.kind) else free.first()
}

fn Calligrapher.begin_next(
  edit self,
  entry: Order?,
  taken: [Place],
  skill: Practice,
  ground: Pavement,
  edit pail: Bucket,
) {
  if @wants_water {
    @activity = :fetching(pond_trip)
    return
  }

  is_asked = not @orders.is_empty()
  next = (if is_asked { @next_request(taken, ground) } else { entry }) else return
  if job.begin(next, is_asked, @place, skill, edit pail) is some(begun) {
    @cancel(next.place)
    @place = next.place
    @activity = :writing(begun)
  } else {
    @send_for_water()
  }
}

fn Calligrapher.carry_water(edit self, ticks_left: Int, edit pail: Bucket) {
  if ticks_left > 0 {
    @activity = :fetching(ticks_left)
    return
  }

  pail.fill(ladle_ml * ml)
  @activity = :resting
  @wants_water = false
}

fn Calligrapher.write(edit self, take current: Job, edit ground: Pavement) -> Order? {
  proved require @is_writing_on(current.order.place)

  current.advance(pace, edit ground)
  if current.is_finished() {
    @activity = :resting
    return current.order
  }

  @activity = :writing(current)
  none
}
