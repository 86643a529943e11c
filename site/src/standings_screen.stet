// A season's personal standings, and its games.
import locale
import messages { translate }
import extra/data_table { column }
import ../../share/seasons { Season, season_name }
import ../../src/games
import ../../src/players
import ../../src/standings { Standing }
import ./game_list { GameList }
import ./scoreboard { Form }
import ./shell { Shell }
import ./wording { say }

view StandingsScreen(season: Season? = none) at "/standings" in Shell {
  live found = await Server.standings.for_season(season)
  live me = await Server.players.me()
  live played = Server.games.played_in(@found.season)

  <title>{translate("Standings")}</title>
  <header>
    <hgroup>
      <h1>{say(:season(season_name(@found.season)))}</h1>
      <p>{translate("Everyone on a side gets 3 points for a win, and 1 for a draw.")}</p>
    </hgroup>
    for other in @found.seasons if other != @found.season {
      <a class="button ghost" href="/standings?season={other}">{season_name(other)}</a>
    }
  </header>
  <StandingsTable rows={@found.rows} season={@found.season} my_id={@me.id}/>
  <GameList title={translate("This season's games")} listed={@played else []}/>
}

view StandingsTable(rows: List<Standing>, season: Season, my_id: Str) {
  // A phone leaves out each "detail" (style.css).
  live columns = [
    column("place", "#"),
    column("name", translate("Player"), cell_class: "wrap"),
    column("played", translate("Played")),
    column("tally.won", translate("Won"), cell_class: "detail"),
    column("tally.drawn", translate("Drawn"), cell_class: "detail"),
    column("tally.lost", translate("Lost"), cell_class: "detail"),
    column("tally.goal_difference", translate("Goal difference"), cell_class: "detail"),
    column("points_per_game", translate("Points per game"), cell_class: "detail"),
    column("tally.points", translate("Points")),
    column("form", translate("Last five"), cell_class: "detail", has_data: false),
  ]
  live table = data_table.table(rows, row => row.id, @columns, default_sort: "place")

  <data_table.Table
    table={@table}
    label={translate("Standings")}
    empty={translate("The standings begin with the first confirmed score.")}
    cards={false}
    class="standings"
  >
    // A header doesn't get its cells' class by itself, so this puts that on its sort button.
    view header(index, heading) {
      <data_table.Header table={@table} index={index} column={heading} class={heading.cell_class}/>
    }
    view cell(row, field) {
      match field {
        "place" => <span class="place" class.leader={row.place == 1}>{row.place}</span>
        "name" => <a
          class="row-link"
          class.mine={row.id == my_id}
          href="/standings/{row.id}?season={season}"
        >
          <bdi>{row.name}</bdi>
        </a>
        "tally.goal_difference" => <span dir="ltr">{signed(row.tally.goal_difference)}</span>
        "points_per_game" => "{locale.number(row.points_per_game, decimals: 2)}"
        "tally.points" => <strong>{row.tally.points}</strong>
        "form" => <Form outcomes={row.form}/>
        else => "{@table.cell_text(row, field)}"
      }
    }
  </data_table.Table>
  if rows.size > (data_table.Query {}).page_size { <data_table.Footer table={@table}/> }
}

fn signed(number: Int) -> Text {
  if number > 0 { "+{number}" } else { "{number}" }
}
