// The terms of the game, which the server and the page both use.

// The sides go by the colors of their bibs.
pub type Side = orange | blue

// Each player's side, by their id. So nobody can be on both.
pub type Sides = Map<Text, Side>

pub type Goals = Int where 0 <= it <= 99, "Enter from 0 to 99 goals."

pub data Score { orange: Goals, blue: Goals }
