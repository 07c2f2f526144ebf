// The writing of one sign: a walk to its stone, and then each stroke in turn.
import ./bucket { Bucket }
import ./kinds { Kind }
import ./pavement { Pavement }
import ./practice { Practice }
import ./sign { Sign, fresh_water }
import ./square { Place }

const ticks_per_step = 3

// A kind of sign on a stone, and no more. A request, an entry of the copybook and a finished sign
// are each given as one.
pub data Placement { place: Place, kind: Kind }

pub type Job {
  // The sign that's being written.
  pub readonly target: Placement,
  // Whether the player asked for this sign, and it isn't a helper's own choice or the copybook's.
  pub readonly is_asked: Bool,
  pub readonly walk_left: Int,
  pub readonly strokes_done: Size = 0,
  pub readonly effort_spent: Int = 0,
  pub readonly stroke_effort: Int,
}

// Pays for the whole sign. Returns none if the bucket doesn't hold enough.
pub fn begin(
  target: Placement,
  is_asked: Bool,
  from: Place,
  skill: Practice,
  edit pail: Bucket,
) -> Job? {
  claim (result is none) == (old pail.water < skill.cost(target.kind))
  claim pail.water == old pail.water - if result is none { 0 } else { skill.cost(target.kind) }
  claim if result is some(job) {
    job.target == target and job.is_asked == is_asked and job.strokes_done == 0
  }

  if not pail.dip(skill.cost(target.kind)) { return none }
  walk_left = ticks_per_step * square.steps(from, target.place)
  Job { target, is_asked, walk_left, stroke_effort: skill.stroke_effort(target.kind) }
}

pub fn Job.is_finished(self) -> Bool { @strokes_done == @target.kind.strokes }

// Whether this job had just its last stroke to go, and that stroke is now wet on `ground`.
pub spec fn is_completed_on(earlier: Job, ground: Pavement) -> Bool {
  last = earlier.target.kind.strokes - 1
  sign = ground.stones[earlier.target.place] else return false
  earlier.strokes_done == last and sign.kind == earlier.target.kind and sign.strokes[last] > 0
}

// Whether a stone has gained this job's next stroke and no other, and then each has lost `loss`.
pub spec fn Job.has_added_stroke(self, before: Sign?, after: Sign?, loss: Int) -> Bool {
  now = after else return false
  now.kind == @target.kind
    and @strokes_done < now.kind.strokes
    and every stroke, water in now.strokes {
      kept = if before is some(was) and was.kind == now.kind { was.strokes[stroke] } else { 0 }
      water == max((if stroke == @strokes_done { fresh_water(stroke) } else { kept }) - loss, 0)
    }
}

// Whether the one change to the pavement is the next stroke of the job in hand.
pub spec fn is_next_stroke(in_hand: Job?, before: Pavement, after: Pavement) -> Bool {
  busy = in_hand else return false
  place = busy.target.place
  after.is_same_except(before, place)
    and busy.has_added_stroke(before.stones[place], after.stones[place], 0)
}

// Whether a writer reports their sign just when they've laid its last stroke.
pub spec fn is_true_report(
  report: Placement?,
  in_hand: Job?,
  before: Pavement,
  after: Pavement,
) -> Bool {
  place = in_hand?.target.place else return report is none
  before.just_finished(place) is not none or after.just_finished(place) == report?.kind
}

// Does one tick's work, which is `pace` units of effort.
pub fn Job.advance(edit self, pace: Int, edit ground: Pavement) {
  require @strokes_done < @target.kind.strokes
  claim @target == old @target and @is_asked == old @is_asked

  // A stroke counts as done only when it's wet on the ground, and none is skipped.
  claim @strokes_done == old @strokes_done
    or (@strokes_done == old @strokes_done + 1
      and ground.stones[@target.place] is some(sign)
      and sign.kind == @target.kind
      and sign.strokes[old @strokes_done] > 0)

  claim if @strokes_done == old @strokes_done {
    ground == old ground
  } else {
    is_next_stroke(old self, old ground, ground)
  }

  if @walk_left > 0 {
    @walk_left -= 1
    return
  }

  @effort_spent += pace
  if @effort_spent < @stroke_effort { return }
  ground.wet(@target.place, @target.kind, @strokes_done)
  @effort_spent -= @stroke_effort
  @strokes_done += 1
}
