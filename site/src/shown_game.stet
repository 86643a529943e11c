// What the views ask about a game that the server has sent.
import ../../share/football { Side }
import ../../src/games { ShownGame }
import ../../src/players { Person }

pub fn is_dealt(shown: ShownGame) -> Bool { not shown.scoresheet.sides.is_empty() }

pub fn team_of(shown: ShownGame, side: Side) -> List<Person> {
  if side is :orange { shown.orange } else { shown.blue }
}

pub fn has_score(shown: ShownGame) -> Bool {
  shown.report is not none or shown.scoresheet.agreed is not none
}
