// Matches, each with its two parties side by side, and its clues and buttons across both.
import calls
import icons { Icon }
import locale
import messages { translate }
import widgets/toasts
import ../../share/terms { side_at }
import ../../src/matches { Appearance, Pair, Review }
import ./clues { Clues, VerdictBadge }
import ./words

table Say                  | text: Literal? {
  called_about(name: Text) | `Called about {name}`
  named_by(name: Text)     | `Named by {name}`
  also_in(numbers: Text)   | `Also in cases: {numbers}`
  withdrawn(number: Text)  | `Case {number} is back in the queue. Tell its adviser to stop work.`
}

Say is translated

pub view MatchList(reviews: List<Review>, may_decide: Bool) {
  for group in by_subject(reviews) key group_key(group[0]) {
    <ul class="match-group">
      for review in group key review.pair.id {
        <MatchRow review={review} may_decide={may_decide}/>
      }
    </ul>
  }
}

fn group_key(review: Review) -> Text {
  "{review.pair.subject.case_number} {review.pair.subject.place}"
}

fn by_subject(reviews: [Review]) -> List<List<Review>> {
  var groups = Map<Text, List<Review>>()
  for review in reviews { groups.get_or_insert(group_key(review), []).push(review) }
  groups.values()
}

view MatchRow(review: Review, may_decide: Bool) {
  live has_removed_party = review.pair.subject.is_removed or review.pair.candidate.is_removed

  <li class="match" tabindex="-1">
    <AppearanceCard seen={review.pair.subject} other_cases={review.subject_cases}/>
    <AppearanceCard seen={review.pair.candidate} other_cases={review.candidate_cases}/>
    <div class="comparison">
      <VerdictBadge review={review}/>
      <Clues review={review}/>
      if may_decide and not @has_removed_party {
        if review.pair.verdict is :unreviewed {
          <VerdictButtons review={review}/>
        } else {
          <ReopenButton pair={review.pair}/>
        }
      }
    </div>
  </li>
}

view VerdictButtons(review: Review) {
  live decision = calls.deciding_on(review)

  <div class="row">
    <button
      on.click={
        withdrawn = await Server.matches.confirm(@decision.seen)
        for number in withdrawn {
          toasts.show(say(:withdrawn("{number}")), kind: :warning, duration: 0s)
        }
        toasts.show(translate("Confirmed as one person"))
      }
    >
      <Icon name={icons.equal}/>{translate("Same person")}
    </button>
    <button
      on.click={
        await Server.matches.dismiss(@decision.seen)
        toasts.show(translate("Judged to be different people"))
      }
    >
      <Icon name={icons.equal_not}/>{translate("Different people")}
    </button>
  </div>
}

view ReopenButton(pair: Pair) {
  live decision = calls.deciding_on(pair)

  <div>
    <button class="small" on.click={await Server.matches.reopen(@decision.seen)}>
      <Icon name={icons.undo_2}/>{translate("Review again")}
    </button>
  </div>
}

view AppearanceCard(seen: Appearance, other_cases: List<Int>) {
  <div class="party {side_at(seen.place).name}">
    <p class="eyebrow">
      "{words.side_name(side_at(seen.place))} · "
      <a href="/cases/{seen.case_number}">{words.case_name(seen.case_number)}</a>
    </p>
    <p class="party-name">{seen.party.name}</p>
    if seen.is_removed {
      <p><span class="badge warning">{translate("Removed from the case")}</span></p>
    }
    <p>{words.particulars(seen.party)}</p>
    <p class="context muted">"{context(seen)}: “{seen.question}”"</p>
    if not other_cases.is_empty() {
      <p class="context muted">
        {say(:also_in(locale.list(Set.of(other_cases).map(number => "{number}"))))}
      </p>
    }
  </div>
}

fn context(seen: Appearance) -> Text {
  if seen.absence is some(absence) and seen.against.is_empty() {
    return words.absence_name(absence)
  }

  names = locale.list(seen.against.map(party => Text(party.name)))
  say(if side_at(seen.place) is :caller { :called_about(names) } else { :named_by(names) })
}
