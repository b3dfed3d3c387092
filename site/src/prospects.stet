// The advisers who may take a case, and those who may not.
import avatar { Avatar }
import messages { translate }
import ../../src/roster { Prospect }
import ./words

table Say                      | text: Literal? {
  heard_opponent(number: Text) | `Heard from the opposing party in case {number}`
  opposed_caller(number: Text) | `Heard from this caller's opponent in case {number}`
}

Say is translated

pub view Prospects(number: Int) {
  live found = Server.roster.for_case(number)

  prospects = @found else return

  <section class="stack">
    <h2>{translate("Who can advise")}</h2>
    if not prospects.any(prospect => prospect.standing is :usual | :clear) {
      <p class="alert warning">
        {translate(
          "No adviser can take this case. Refer the caller elsewhere, or invite another adviser."
        )}
      </p>
    }
    <ul class="list prospects">
      for prospect in prospects key prospect.adviser.id { <ProspectRow prospect={prospect}/> }
    </ul>
  </section>
}

view ProspectRow(prospect: Prospect) {
  <li>
    <Avatar name={prospect.adviser.name}/>
    <div>
      <strong>{prospect.adviser.name}</strong>
      <small>
        match prospect.standing {
          :usual | :clear => "{words.open_cases(prospect.adviser.open_cases)}"
          :heard_opponent(number) => <a href="/cases/{number}">
            {say(:heard_opponent("{number}"))}
          </a>
          :opposed_caller(number) => <a href="/cases/{number}">
            {say(:opposed_caller("{number}"))}
          </a>
        }
      </small>
    </div>
    match prospect.standing {
      :usual => <span class="badge hue-3">{translate("Their adviser")}</span>
      :clear => <span class="badge success">{translate("No conflict")}</span>
      else => <span class="badge danger">{translate("Conflict")}</span>
    }
  </li>
}
