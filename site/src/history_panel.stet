// What has happened to a case.
import locale
import messages { translate }
import ../../src/case { FormerParty }
import ../../src/history { Line }
import ./words

table Say                               | text: Literal? {
  confirmed(number: Text)               | `Match with case {number} confirmed`
  dismissed(number: Text)               | `Match with case {number} dismissed`
  reopened(number: Text)                | `Match with case {number} sent back for review`
  caller_was(party: Text)               | `The caller was: {party}`
  opponent_was(party: Text)             | `The opposing party was: {party}`
  added(party: Text)                    | `Opposing party added: {party}`
  removed(party: Text)                  | `Opposing party removed: {party}`
  lapsed(number: Text)                  | `Match with case {number} lapsed`
  passed(holder: Text, colleague: Text) | `{holder} passed it to {colleague}`
}

Say is translated

pub view History(number: Int) {
  live found = Server.history.of_case(number)

  lines = @found else return

  <section>
    <h2>{translate("History")}</h2>
    <ol class="history">
      for line in lines {
        <li>
          <p>{describe(line)}</p>
          for i, former in line.replaced key i {
            <p class="former {former.side.name}">{describe_former(former)}</p>
          }
          <small class="muted">"{line.who} · {locale.date_time(line.at)}"</small>
        </li>
      }
    </ol>
  </section>
}

fn describe_former(former: FormerParty) -> Text {
  party = words.party_line(former.party)
  say(if former.side is :caller { :caller_was(party) } else { :opponent_was(party) })
}

fn describe(line: Line) -> Text {
  match line.what {
    :recorded => translate("Call recorded")
    :corrected => translate("Details corrected")
    :opponent_added(party) => say(:added(words.party_line(party)))
    :opponent_removed(party) => say(:removed(words.party_line(party)))
    :match_confirmed(number) => say(:confirmed("{number}"))
    :match_dismissed(number) => say(:dismissed("{number}"))
    :match_reopened(number) => say(:reopened("{number}"))
    :match_lapsed(number) => say(:lapsed("{number}"))
    :opened_to_all => translate("Opened to all advisers")
    :taken => translate("Taken")
    :passed(_) => say(:passed(line.who, line.colleague))
    :handed_back => translate("Handed back")
    :adviser_left => translate("Back in the queue, because its adviser left")
    :conflict_found => translate("Back in the queue, because its adviser had heard the other side")
    :closed => translate("Closed")
    :canceled => translate("Canceled")
  }
}
