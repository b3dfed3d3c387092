// The coordinators' queue of matches.
import messages { translate }
import ../../src/matches
import ./layout { Shell }
import ./match_list { MatchList }

view MatchesScreen() at "/matches" in Shell {
  live reviews = await Server.matches.to_review()

  <title>{translate("Matches to review")}</title>
  <header>
    <hgroup>
      <h1>{translate("Matches to review")}</h1>
      <p>{translate("Are these the same person? Nobody can take their cases until you decide.")}</p>
    </hgroup>
  </header>
  if @reviews.is_empty() {
    <p class="empty">{translate("Every match has been reviewed.")}</p>
  }
  <MatchList reviews={@reviews} may_decide={true}/>
}
