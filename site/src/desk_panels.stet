// The parts of a case that are for intake workers and coordinators.
import messages { translate }
import ../../src/matches
import ./match_list { MatchList }

pub view CaseMatches(number: Int, may_decide: Bool) {
  live found = Server.matches.of_case(number)

  reviews = @found else return

  <section class="stack">
    <h2>{translate("Matches")}</h2>
    if reviews.is_empty() {
      <p class="muted">{translate("Neither party looks like anyone else on file.")}</p>
    }
    <MatchList reviews={reviews} may_decide={may_decide}/>
  </section>
}
