import ./rules/fixtures { at }
import ./rules/survey { Condition }

fn stone_that_is(condition: Condition) -> Stone {
  Stone { place: at("A1"), condition, is_tended: false, faint: none, coming: none }
}

const on_a1 = Spot { x: 0.5, y: 0.5 }

// The kinds of stone that a drag acts on.
fn acted_on(first: Condition, has_cloth: Bool) -> Text {
  held = Drag(1, stone_that_is(first), on_a1, has_cloth)
  stones = [
    ("unswept", stone_that_is(:unswept)),
    ("bare", stone_that_is(:bare)),
    ("faint", Stone { ..stone_that_is(:bare), faint: :gather }),
    ("planned", stone_that_is(:planned(:gather))),
    ("unfinished", stone_that_is(:unfinished(:gather))),
    ("working", stone_that_is(:working(:gather, 20))),
    ("faded", stone_that_is(:faded(:gather))),
  ]
  stones.filter(((_, stone)) => held.acts_on(stone, has_cloth)).map(((name, _)) => name).join(" ")
}

test acted_on {
  :bare, false                 => "bare faint"
  :unswept, false              => "bare faint"
  :planned(:gather), false     => "working faded"
  :working(:gather, 20), false => "working faded"
  :bare, true                  => "faint planned working faded"
  :faded(:gather), true        => "faint planned working faded"
}

fn move_across(edit held: Drag, x: F64) -> Text {
  held.move_to(Spot { x, y: 0.5 }).map(place => square.name(place)).join(" ")
}

test "a drag comes to its first stone when it reaches a second, and to a stone again on its way back" {
  var held = Drag(1, stone_that_is(:bare), on_a1, false)
  expect move_across(edit held, -2.0) == "" and move_across(edit held, 0.9) == ""
  expect not held.has_left_first_stone
  expect move_across(edit held, 2.5) == "A1 B1 C1" and move_across(edit held, 2.9) == ""
  expect move_across(edit held, 0.5) == "B1 A1" and held.holder() == 1
  held.let_go()
  expect held.holder() is none and held.has_left_first_stone
}
