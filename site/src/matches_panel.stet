// The matches that concern one case.
import messages { translate }
import ../../src/cases { Summary }
import ../../src/matches
import ./add_match { AddMatchDialog }
import ./match_list { MatchList }

pub view CaseMatches(case: Summary, may_decide: Bool) {
  live found = Server.matches.of_case(case.number)
  var is_adding = false

  reviews = @found else return

  <section class="stack">
    <header>
      <h2>{translate("Matches")}</h2>
      if may_decide {
        <button class="ghost" on.click={@is_adding = true}>{translate("Add a match")}</button>
      }
    </header>
    if reviews.is_empty() {
      <p class="muted">{translate("Nobody in this case looks like anyone else on file.")}</p>
    }
    <MatchList reviews={reviews} may_decide={may_decide}/>
  </section>
  if @is_adding {
    <AddMatchDialog case={case} on.close={@is_adding = false}/>
  }
}
