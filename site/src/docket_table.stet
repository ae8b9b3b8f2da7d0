// Every case that an officer may work on, starting with those that are waiting for them.
import calls
import locale
import extra/data_table { Query }
import widgets/tabs
import /src/docket { Shelf, Summary }
import ./sides { versus }

table title_of(shelf: Shelf) -> Str {
  :to_do  => "To do"
  :yours  => "Yours"
  :open   => "Open"
  :closed => "Closed"
}

const columns = [
  data_table.column("domain", "Domain name"),
  data_table.column("reference", "Reference"),
  data_table.column("complainant", "Parties", sortable: false, cell_class: "wrap"),
  data_table.column("stage", "Stage"),
  data_table.column("due", "Due"),
  data_table.column("officer", "Officer", sortable: false),
]

pub view DocketTable() {
  var shelf = Shelf.to_do
  var query = Query {}
  live latest = Server.docket.desk(@shelf, @query)
  live docket = calls.keep_previous(@latest)
  live table = data_table.table(
    @docket.value?.page.rows,
    case => case.id,
    columns,
    @query,
    default_sort: "reference",
    server_total: @docket.value?.page.total else 0,
    is_loading: @docket.is_stale,
    on.query: @query = value,
  )

  <tabs.Tabs
    id="shelves"
    aria-label="Shelves"
    items={Shelf.all}
    selected={@shelf}
    on.select={(@shelf, @query) = (value, @query.with_page(1))}
  >
    view label(tab) {
      "{title_of(tab)} "
      if @docket.value?.sizes.first_where(it => it.shelf == tab) is some(counted) {
        <span class="badge">"{counted.size}"</span>
      }
    }
  </tabs.Tabs>
  <tabs.Panel id="shelves" class="stack">
    <div class="row"><data_table.Search table={@table}/></div>
    <data_table.Table
      table={@table}
      label="Cases"
      empty={
        if @shelf is :to_do { "Nothing is waiting for you." } else { "There are no cases here." }
      }
    >
      view cell(case, field) { <CaseCell case={case} field={field}/> }
    </data_table.Table>
    <data_table.Footer table={@table}/>
  </tabs.Panel>
}

view CaseCell(case: Summary, field: Str) {
  match field {
    "domain" => <a class="row-link" href="/cases/{case.id}"><strong>{case.domain}</strong></a>
    "reference" => <span class="muted">{case.reference}</span>
    "complainant" => "{versus(case.complainant, case.holder)}"
    "stage" => <StageBadge case={case}/>
    "due" => if case.due is some(due) { {locale.moment_date(due)} }
    else => if case.officer is some(name) {
      {name}
    } else {
      <span class="muted">"Nobody yet"</span>
    }
  }
}

pub view StageBadge(case: Summary) {
  if case.is_your_move and case.place is :colleague {
    <span class="badge warning">
      if case.officer is none { "Needs an officer" } else { "Needs a new officer" }
    </span>
  } else if case.is_your_move {
    <span class="badge primary">{case.stage.task}</span>
  } else {
    <span class="badge">{case.stage.status}</span>
  }
}
