// The pieces of a case that several screens draw.
import messages { translate }
import ../../share/terms { Party, Side }
import ../../src/cases { Status }
import ./words

pub view PartyCard(side: Side, party: Party) {
  <div class="party {side.name}">
    <h2 class="eyebrow">{words.side_name(side)}</h2>
    <p class="party-name">{party.name}</p>
    <p class="muted">{words.particulars(party) else translate("No birth year or district")}</p>
  </div>
}

table tone(status: Status) -> Literal {
  :in_review => "warning"
  :ready     => "hue-1"
  :open      => "success"
}

pub view StatusBadge(status: Status) {
  <span class="badge {tone(status)}">{words.status_name(status)}</span>
}
