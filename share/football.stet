// The terms of the game, which the server and the page both use.

// The sides go by the colors of their bibs.
pub type Side = orange | blue

// Each player's side, by their id. So nobody can be on both.
pub type Sides = Map<Text, Side>

pub type Goals = Int where 0 <= it <= 99, "Enter from 0 to 99 goals."

pub data Score { orange: Goals, blue: Goals }

pub table Outcome | points: Int {
  won             | 3
  drawn           | 1
  lost            | 0
}

// How many more goals this side scored than the other.
pub fn Score.lead(self, side: Side) -> Int {
  if side is :orange { @orange - @blue } else { @blue - @orange }
}

pub fn Score.outcome(self, side: Side) -> Outcome {
  if @lead(side) > 0 { :won } else if @lead(side) == 0 { :drawn } else { :lost }
}
