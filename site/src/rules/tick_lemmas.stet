// Steps in the proofs of tick_rules. A dry tick writes first and dries afterward, and `written` is
// the pavement in between.
import ./copybook { Page }
import ./day { Day }
import ./helpers { Helper, Situation }
import ./job { Job, Placement }
import ./kinds { Kind }
import ./pavement { Pavement }
import ./practice { Practice }
import ./sign { DryingRate, Sign, fresh_water, has_dried }
import ./square { stone_count }
import ./tick_rules { finished_at, finished_signs, lists_once, rates }

pub proof fn writing_then_drying(before: Day, written: Pavement, after: Day, losses: [DryingRate]) {
  require losses == rates(before, after) and losses.size == stone_count
  require every place, was in before.ground.stones {
    written.stones[place] == was or any busy in before.jobs() {
      busy.target.place == place and busy.has_added_stroke(was, written.stones[place], 0)
    }
  }

  require every place, rate in losses {
    rate < fresh_water(0) and has_dried(written.stones[place], after.ground.stones[place], rate)
  }

  require before.ground.has_begun_to_dry()
  claim tick_rules.dries_every_sign(before, after)
  claim finished_signs(before, after) == written.all_just_finished()
  claim every place, stone in written.stones {
    (stone is none) == (before.ground.stones[place] is none and after.ground.stones[place] is none)
  }

  (was, now) = (before.ground.stones, after.ground.stones)
  prove every busy in before.jobs() {
    every place, wet in written.stones {
      if busy.has_added_stroke(was[place], wet, 0) {
        busy.has_added_stroke(was[place], now[place], losses[place])
      }
    }
  } by {
    a_new_stroke_lasts(busy, was[place], wet, now[place], losses[place])
  }

  prove every place, loss in losses {
    finished_at(place, before, after, loss) == written.just_finished(place)
  }
}

proof fn a_new_stroke_lasts(busy: Job, before: Sign?, written: Sign?, after: Sign?, loss: Int) {
  require busy.has_added_stroke(before, written, 0) and has_dried(written, after, loss)
  require 0 <= loss < fresh_water(0)
  claim busy.has_added_stroke(before, after, loss)
}

// A helper who has chosen well from what they saw has taken their turn as the rules ask.
pub proof fn choice_is_a_turn(
  one: Helper,
  ahead: [Helper],
  before: Day,
  written: Pavement,
  situation: Situation,
  skill: Practice,
) {
  require one.has_chosen_well(
    written,
    situation,
    skill,
    before.bucket.water - ahead.sum(other => other.spending(before.crew, skill)),
  )
  require every place in 0..stone_count {
    is_taken = tick_rules.is_taken(place, before, ahead)
    situation.in_hand.has(place) == is_taken
      and (is_taken or written.stones[place] == before.ground.stones[place])
  }

  claim tick_rules.takes_turn(one, ahead, before, situation.rates, skill, before.bucket.water)

  left = before.bucket.water - ahead.sum(other => other.spending(before.crew, skill))
  expected = tick_rules.situation_after(ahead, before, situation.rates)
  helpers.only_free_stones_matter(one, written, situation, before.ground, expected, skill, left)
}

// What's open when the calligrapher chooses, in `choosing`, can be told from before and after.
pub proof fn choice_follows(plan: Page, before: Day, choosing: Day, after: Day, skill: Practice) {
  require tick_rules.is_dry(before, after) and after.crew == choosing.crew
  require choosing.reach == before.reach and choosing.passed_over == before.passed_over
  require choosing.calligrapher.activity == before.calligrapher.activity
    and choosing.calligrapher.wants_water == before.calligrapher.wants_water
  require if choosing.calligrapher.activity == :resting {
    every place, stone in choosing.ground.stones {
      (stone is none)
        == (before.ground.stones[place] is none and after.ground.stones[place] is none)
    }
  }

  require after.calligrapher.has_considered(
    plan.entries.first_where(entry => tick_rules.is_open(entry, choosing, skill)),
    choosing.calligrapher,
    skill,
    after.bucket.water,
  )
  claim tick_rules.follows(plan, before, after, skill)

  if choosing.calligrapher.activity == :resting and choosing.calligrapher.requests.is_empty() {
    prove every entry in plan.entries {
      tick_rules.is_open(entry, choosing, skill)
        == tick_rules.is_open_in_tick(entry, before, after, skill)
    }

    prove plan.entries.first_where(entry => tick_rules.is_open(entry, choosing, skill))
      == plan.entries.first_where(entry => tick_rules.is_open_in_tick(entry, before, after, skill))
  }
}

// The reports of a kind, from the first few stones, are as many as were finished there.
pub proof fn reports_add_up(reported: [Placement], finished: [Kind?], kind: Kind, stones: Int) {
  require 0 <= stones <= stone_count and lists_once(reported, finished)
  claim reported.count(sign => sign.kind == kind and sign.place < stones)
    == finished[..stones].count(other => other == kind)

  if stones > 0 {
    reports_add_up(reported, finished, kind, stones - 1)
    count_one_more_stone(reported, Placement { place: stones - 1, kind })
  }
}

proof fn count_one_more_stone(reported: [Placement], next: Placement) {
  claim reported.count(sign => sign.kind == next.kind and sign.place < next.place + 1)
    == reported.count(sign => sign.kind == next.kind and sign.place < next.place)
      + reported.count(sign => sign == next)
}
