// Why a line can't be set. `fit` picks the reason for one line, and `arrange` for a whole headline.
import ./letter { Letter }

// A `crowded` line has room alone, but not beside those before it.
pub type Reason =
  | right_to_left(letter: Char)
  | undrawn(character: Text)
  | too_long(characters: Int)
  | no_room(Shortfall)
  | crowded

// How far the headline gets at the smallest size. It's only for showing what went wrong.
pub data Shortfall { letters: List<Letter>, placed: Text, left_over: Text }

// Whether it's a fault of the text itself, which no amount of room would mend.
pub fn Reason.is_flaw(self) -> Bool { self is not :no_room(_) | :crowded }

pub fn Reason.summary(self) -> Text {
  match self {
    :right_to_left(_) => "Right-to-left text can’t be set"
    :undrawn(_) => "A character is missing from the font"
    :too_long(_) => "The headline is too long"
    :no_room(_) | :crowded => "The headline doesn’t fit"
  }
}
