// One player's season, and the games that their points came from.
import avatar { Avatar }
import locale
import messages { translate }
import ../../share/seasons { Season, season_name }
import ../../src/handovers
import ../../src/standings { Appearance, Standing }
import ./dates { day_name }
import ./handover_views { HandoverList }
import ./scoreboard { Goals, OutcomeBadge }
import ./shell { Shell }
import ./wording { say, side_name }

view PlayerScreen(id: Text, season: Season? = none) at "/standings/{id}" in Shell {
  live found = await Server.standings.for_player(id, season)
  live handovers = await Server.handovers.received_by(id)

  <title>{@found.person.name}</title>
  <header>
    <Avatar name={@found.person.name}/>
    <hgroup>
      <h1><bdi>{@found.person.name}</bdi></h1>
      <p><bdi>{@found.person.languages}</bdi></p>
    </hgroup>
  </header>
  if @found.standing is some(standing) { <Figures standing={standing}/> }
  <section>
    <h2>{say(:season(season_name(@found.season)))}</h2>
    if @found.appearances.is_empty() { <p class="empty">{translate("No result yet")}</p> }
    <ul class="list">
      for appearance in @found.appearances.reversed() { <AppearanceRow appearance={appearance}/> }
    </ul>
  </section>
  <HandoverList handovers={@handovers}/>
}

pub view Figures(standing: Standing) {
  <dl class="stats">
    <div><dt>{translate("Position")}</dt><dd>{standing.place}</dd></div>
    <div><dt>{translate("Points")}</dt><dd>{standing.tally.points}</dd></div>
    <div><dt>{translate("Played")}</dt><dd>{standing.played}</dd></div>
    <div>
      <dt>{translate("Points per game")}</dt>
      <dd>{locale.number(standing.points_per_game, decimals: 2)}</dd>
    </div>
  </dl>
}

view AppearanceRow(appearance: Appearance) {
  <li>
    <div>
      <a href="/games/{appearance.game_id}">{day_name(appearance.day)}</a>
      <small>{side_name(appearance.side)}</small>
    </div>
    <OutcomeBadge outcome={appearance.score.outcome(appearance.side)}/>
    <Goals score={appearance.score}/>
  </li>
}
