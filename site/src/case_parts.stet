// The pieces of a case that several screens draw.
import messages { translate }
import ../../share/terms { Party, Side }
import ./words

pub view PartyCard(side: Side, party: Party) {
  <div class="party {side.name}">
    <h2 class="eyebrow">{words.side_name(side)}</h2>
    <p class="party-name">{party.name}</p>
    <p class="muted">{words.particulars(party) else translate("No birth year or district")}</p>
  </div>
}
