// The roster of panelists, which officers keep.
import editing { Draft }
import icons { Icon }
import extra/data_table
import widgets/dialog
import /src/roster { Listed, Listing }
import ./layout { EmailField, Field, Shell }

const columns = [
  data_table.column("details.name", "Panelist", cell_class: "wrap", also_shows: [
    "details.background",
  ]),
  data_table.column("details.based_in", "Based in"),
  data_table.column("details.languages", "Languages"),
  data_table.column("open_cases", "Open cases"),
  data_table.column("email", "Email"),
  data_table.column("is_available", "Taking cases"),
  data_table.actions_column("Edit"),
]

view RosterScreen() at "/panelists" in Shell {
  live panelists = await Server.roster.list()
  live table = data_table.table(@panelists, it => it.id, columns, default_sort: "details.name")
  var is_adding = false
  var editing_id = ""

  <title>"Panelists"</title>
  <main class="flow">
    <header>
      <hgroup>
        <h1>"Panelists"</h1>
        <p>"Each offer takes five of these. An offer shows all but their email address."</p>
      </hgroup>
      <button class="primary" on.click={@is_adding = true}>"Add a panelist"</button>
    </header>
    <div class="row"><data_table.Search table={@table}/></div>
    <data_table.Table
      table={@table}
      label="Panelists"
      empty="Add at least five panelists to begin."
    >
      view cell(panelist, field) {
        name = panelist.details.name
        match field {
          "details.name" => {
            <div class="person">
              <strong>{name}</strong><small>{panelist.details.background}</small>
            </div>
          }
          "is_available" => <Availability panelist={panelist}/>
          "actions" => {
            <button
              class="ghost icon small"
              aria-label="Edit {name}"
              on.click={@editing_id = panelist.id}
            >
              <Icon name={icons.pencil}/>
            </button>
          }
          else => "{@table.cell_text(panelist, field)}"
        }
      }
    </data_table.Table>
    <data_table.Footer table={@table}/>
    if @is_adding { <AddDialog on.close={@is_adding = false}/> }
    if @panelists.first_where(it => it.id == @editing_id) is some(panelist) {
      <EditDialog panelist={panelist} on.close={@editing_id = ""}/>
    }
  </main>
}

view Availability(panelist: Listed) {
  live pending = Server.roster.set_available.pending_for(panelist.id)

  <input
    type="checkbox"
    role="switch"
    aria-label="{panelist.details.name} is taking cases"
    checked={@pending?.is_available else panelist.is_available}
    on.change={Server.roster.set_available(panelist.id, checked)}
  />
}

view AddDialog(on.close) {
  var draft = Draft<Listing>.blank()

  <dialog.Dialog aria-label="New panelist" on.close={on.close()}>
    <form
      edits={edit @draft}
      key={1}
      on.submit={
        _ = await Server.roster.add(form)
        on.close()
      }
    >
      <h2>"New panelist"</h2>
      <PanelistFields draft={edit @draft} on.cancel={on.close()}/>
    </form>
  </dialog.Dialog>
}

view EditDialog(panelist: Listed, on.close) {
  var draft = Draft.of(Listing { details: panelist.details, email: panelist.email })

  <dialog.Dialog aria-label="Edit a panelist" on.close={on.close()}>
    <form
      edits={edit @draft}
      key={panelist.id}
      on.submit={
        await Server.roster.update(panelist.id, form)
        on.close()
      }
    >
      <hgroup>
        <h2>"Edit a panelist"</h2>
        <p>"Offers that have been made keep the old details and address."</p>
      </hgroup>
      <PanelistFields draft={edit @draft} on.cancel={on.close()}/>
    </form>
  </dialog.Dialog>
}

view PanelistFields(edit draft: Draft<Listing>, on.cancel) {
  <Field label="Name" value={edit @draft.details.name} required autocomplete="off"/>
  <EmailField
    label="Email"
    value={edit @draft.email}
    autocomplete="off"
    placeholder="Lets them sign in, accept and decide"
  />
  <Field label="Based in" value={edit @draft.details.based_in} placeholder="City, country"/>
  <Field label="Languages" value={edit @draft.details.languages}/>
  <div>
    <label>"Background" <textarea value={edit @draft.details.background}></textarea></label>
  </div>
  <footer>
    <button type="button" on.click={on.cancel()}>"Cancel"</button>
    <button class="primary">"Save"</button>
  </footer>
}
