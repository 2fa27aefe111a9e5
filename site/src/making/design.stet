// All that a maker chooses for a room, and what it takes to show that it can be won.
import json { Json }
import ../rules/aim { Aim }
import ../rules/kept { winning_game }
import ./faults { is_sound }
import ./layouts { layout_of }
import ./plan { Plan, bare_floor }

pub const longest_title = 40
pub const longest_tip = 120
pub const highest_par = 50

pub type Title = Text where not it.is_blank() and it.char_count() <= longest_title
pub type Tip = Text where it.char_count() <= longest_tip

pub data Design { title: Title, tip: Tip = "", plan: Plan }
pub Design is Json

pub const bare_room = Design { title: "My Room", plan: bare_floor }

pub fn copy_of(title: Str, tip: Str, plan: Plan) -> Design {
  Design { title: Title("Copy of {title}".first_chars(longest_title)), tip: Tip(tip), plan }
}

// Whether the plan keeps the rules, and is won by the last of these tosses, of which there are at
// most 50. It's found by playing them.
pub fn is_solution(plan: Plan, tosses: [Aim]) -> Bool {
  claim result
    == (1 <= tosses.size <= 50
      and is_sound(plan)
      and winning_game(layout_of(plan), tosses) is not none)

  1 <= tosses.size <= highest_par
    and is_sound(plan)
    and winning_game(layout_of(plan), tosses) is not none
}
