// Every case that this person may look up.
import calls
import locale
import messages { translate }
import extra/data_table { DataTable, FilterOption, Query }
import ../../share/terms { Party, Topic }
import ../../src/cases { Status, Summary }
import ../../src/search
import ./case_parts { StatusBadge }
import ./layout { Shell }
import ./words

// The search isn't kept in the address, where callers' names would stay in the browser's history.
view CasesScreen() at "/cases" in Shell {
  var query = Query {}
  live latest = Server.search.find(@query)
  live found = calls.keep_previous(@latest)
  live listing = data_table.table(
    @found.value?.rows,
    case => "{case.number}",
    columns(),
    @query,
    default_sort: "-number",
    server_total: @found.value?.total else 0,
    is_loading: @found.is_stale,
    on.query: @query = value,
  )

  <title>{translate("Cases")}</title>
  <hgroup>
    <h1>{translate("Cases")}</h1>
    <p>{translate("Search by name, district, phone or case number. Accents are optional.")}</p>
  </hgroup>
  <DataTable
    table={@listing}
    label={translate("Cases")}
    empty={translate("There are no cases yet.")}
  >
    view cell(case, field) { <Cell case={case} field={field}/> }
  </DataTable>
}

fn columns() -> List<data_table.Column> {
  topics = Topic.all.map(it => FilterOption { value: it.name, label: words.topic_name(it) })
  statuses = Status.all.map(it => FilterOption { value: it.name, label: words.status_name(it) })
  [
    data_table.column("number", translate("Case")),
    data_table.column("caller.name", words.side_name(:caller), sortable: false, cell_class: "wrap"),
    data_table.column("opponents", words.side_name(:opponent), sortable: false, cell_class: "wrap"),
    data_table.column(
      "topic",
      translate("Topic"),
      sortable: false,
      options: topics,
      cell_class: "wrap",
    ),
    data_table.column("status", translate("Status"), sortable: false, options: statuses),
    data_table.column("recorded_at", translate("Called"), sortable: false),
  ]
}

view Cell(case: Summary, field: Str) {
  match field {
    "number" => <a class="row-link" href="/cases/{case.number}">{case.number}</a>
    "caller.name" => <PartyCell party={case.caller}/>
    "opponents" => <OpponentsCell case={case}/>
    "topic" => "{words.topic_name(case.topic)}"
    "status" => <div class="two-lines">
      <StatusBadge status={case.status}/><small>{case.adviser else ""}</small>
    </div>
    else => "{locale.moment_date(case.recorded_at)}"
  }
}

view OpponentsCell(case: Summary) {
  <div>
    if case.opponents.first() is some(first) { <PartyCell party={first.party}/> }
    if words.more_opponents(case.opponents.size) is some(more) {
      <small class="more">{more}</small>
    }
    if case.absence is some(absence) { <span class="absence">{words.absence_name(absence)}</span> }
  </div>
}

view PartyCell(party: Party) {
  <div class="two-lines">
    <strong>{party.name}</strong><small>{words.known_particulars(party) else ""}</small>
  </div>
}
