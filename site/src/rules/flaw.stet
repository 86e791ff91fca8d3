// What can be wrong with a headline that no amount of room would mend.
import ./arrangement { Arrangement }

pub table Flaw  | summary: Str {
  right_to_left | "Right-to-left text can’t be set"
  undrawn       | "A character is missing from the font"
  too_long      | "The headline is too long"
}

// It's none if the line is blank, has been set, or only lacks room.
pub fn flaw_of(outcome: Arrangement, line: Size) -> Flaw? {
  match outcome {
    :too_long(_) => :too_long
    :unset(_, fits) => match fits[line] {
      :right_to_left(_) => :right_to_left
      :undrawn(_) => :undrawn
      :too_long(_) => :too_long
      :blank | :fitted(_) | :no_room(_) => none
    }
    :blank | :fitted(_) | :crowded(_, _) => none
  }
}
