// Badges that say how two parties compare.
import messages { translate }
import ../../src/matches { Review }

pub view VerdictBadge(review: Review) {
  <span class="verdict">
    match (review.pair.verdict, review.likeness.strength) {
      (:same, _) => <span class="status success">{translate("Confirmed as one person")}</span>
      (:different, _) => <span class="status">{translate("Judged to be different people")}</span>
      (:lapsed, _) => <span class="status">{translate("Lapsed, since a party was removed")}</span>
      (_, :strong) => <span class="status danger">{translate("Strong match")}</span>
      (_, :possible) => <span class="status warning">{translate("Possible match")}</span>
      else => <span class="status">{translate("Weak match")}</span>
    }
  </span>
}

pub view Clues(review: Review) {
  <p class="row clues">
    match review.likeness.name {
      :same => <Agrees text={translate("Same name")}/>
      :without_accents => <Agrees text={translate("Same name, accents missing")}/>
      :other_accents => <Differs text={translate("Same letters, other accents")}/>
      :other_form => <Unsure text={translate("Name shortened or reordered")}/>
      :different => <Differs text={translate("Different name")}/>
    }
    match review.likeness.birth_year {
      :same => <Agrees text={translate("Same birth year")}/>
      :close => <Unsure text={translate("Born a year apart")}/>
      :unknown => <Unsure text={translate("Birth year unknown")}/>
      :different => <Differs text={translate("Different birth year")}/>
    }
    match review.likeness.district {
      :same => <Agrees text={translate("Same district")}/>
      :close => <Unsure text={translate("Similar district")}/>
      :unknown => <Unsure text={translate("District unknown")}/>
      :different => <Differs text={translate("Different district")}/>
    }
    if review.opponents_are_alike {
      <Agrees text={translate("Their opponents look alike too")}/>
    }
    if review.was_dismissed_before {
      <Differs text={translate("Judged different in another match")}/>
    }
  </p>
}

view Agrees(text: Str) { <span class="badge success">{text}</span> }
view Differs(text: Str) { <span class="badge warning">{text}</span> }
view Unsure(text: Str) { <span class="badge">{text}</span> }
