// Where an officer picks five candidates from the roster, and puts them in order.
import icons { Icon }
import locale
import router
import extra/data_table
import extra/sortable { Sortable }
import widgets/dialog
import /share/ranking { slate_size }
import /src/offers
import /src/roster { Listed }
import /src/track_records { TrackRecord }
import /src/warnings
import ./deadlines { DeadlineField }
import ./layout { Shell }
import ./profile { Profile }
import ./track_record { TrackRecordNote }

view OfferScreen(id: Text) at "/cases/{id}/offer" in Shell {
  live pool = await Server.offers.pool(id)
  live disabled_ids = await Server.warnings.disabled_panelists()
  var picked_ids = List<Text>()

  // Someone who stops taking cases meanwhile drops out of the five.
  live picked = @picked_ids.filter_map(it => @pool.panelists.first_where(other => other.id == it))
  live rest = @pool.panelists.filter(panelist => not @picked_ids.has(panelist.id))
  live records = Map.of(@pool.track_records, it => (it.panelist_id, it))

  fn draw_the_rest() {
    var hat = @rest.map(panelist => panelist.id)
    for _ in @picked.size..slate_size {
      if not hat.is_empty() { @picked_ids.push(hat.swap_remove(Random.below(hat.size))) }
    }
  }

  <title>"Offer five candidates"</title>
  <main class="flow">
    <header>
      <hgroup>
        <h1>"Offer five candidates"</h1>
        <p>"For " <a href="/cases/{id}">{@pool.domain}</a></p>
      </hgroup>
    </header>
    if @pool.panelists.size < slate_size {
      <p class="alert warning">
        <span>
          "Fewer than five panelists can be offered in this case. "
          <a href="/panelists">"Add more to the roster."</a>
        </span>
      </p>
    }
    <div class="offer">
      <PoolTable
        panelists={@rest}
        records={@records}
        disabled_ids={@disabled_ids}
        is_full={@picked.size >= slate_size}
        on.pick={@picked_ids.push(value)}
      />
      <section class="card stack" aria-label="The offer">
        <hgroup>
          <h2>"The offer: {@picked.size} of {slate_size}"</h2>
          <p>"A tie goes to whoever is higher here. Drag to change the order."</p>
        </hgroup>
        <Sortable
          items={@picked}
          id={panelist => panelist.id}
          name={panelist => panelist.details.name}
          label="Candidates"
          on.move={value.apply(edit @picked_ids, it => it)}
        >
          view row(panelist) {
            <div class="candidate">
              <span class="picked">{panelist.details.name}</span>
              if @disabled_ids.has(panelist.id) { <DisabledNote/> }
              if @records.get(panelist.id) is some(record) { <TrackRecordNote record={record}/> }
            </div>
            <button
              class="ghost icon small"
              aria-label="Remove {panelist.details.name}"
              on.click={@picked_ids.retain(it => it != panelist.id)}
            >
              <Icon name={icons.x}/>
            </button>
          }
        </Sortable>
        if @picked.size < slate_size {
          <button disabled={@rest.is_empty()} on.click={draw_the_rest()}>
            <Icon name={icons.dices}/>
            "Draw the rest at random"
          </button>
        }
        <OfferForm id={id} picked={@picked}/>
      </section>
    </div>
  </main>
}

const columns = [
  data_table.column("details.name", "Panelist", cell_class: "wrap", also_shows: [
    "details.based_in", "details.languages", "details.background",
  ]),
  data_table.column("open_cases", "Open cases"),
  data_table.actions_column("Add", width: 80),
]

view PoolTable(
  panelists: List<Listed>,
  records: Map<Text, TrackRecord>,
  disabled_ids: List<Text>,
  is_full: Bool,
  on.pick: Text,
) {
  live table = data_table.table(panelists, it => it.id, columns, default_sort: "details.name")

  <div class="stack">
    <div class="row"><data_table.Search table={@table}/></div>
    <data_table.Table table={@table} label="Panelists" empty="Nobody else can be offered.">
      view cell(panelist, field) {
        match field {
          "details.name" => <div>
            <Profile details={panelist.details}/>
            if disabled_ids.has(panelist.id) { <DisabledNote/> }
            if records.get(panelist.id) is some(record) { <TrackRecordNote record={record}/> }
          </div>
          "open_cases" => "{panelist.open_cases}"
          else => {
            <button
              class="small"
              aria-label="Add {panelist.details.name}"
              disabled={is_full}
              on.click={on.pick(panelist.id)}
            >
              "Add"
            </button>
          }
        }
      }
    </data_table.Table>
    <data_table.Footer table={@table}/>
    <small class="muted">
      "Withdrawals are from every case. Conflicts, declines and missed answers are only from yours."
    </small>
  </div>
}

view DisabledNote() {
  <small class="warning shut-out">"Their account is disabled, so they can't sign in."</small>
}

view OfferForm(id: Str, picked: List<Listed>) {
  fn send(deadline: Moment) {
    names = locale.list(picked.map(panelist => panelist.details.name))
    detail =
      "They'll have until {locale.date_time(deadline)} to rank {names}. The five can't be changed."
    if await dialog.confirm("Send the offer to both sides?", detail, accept: "Send it") {
      await Server.offers.make(id, picked.map(panelist => panelist.id), deadline)
      router.push("/cases/{id}")
    }
  }

  <form key={id} on.submit={await send(form)}>
    <DeadlineField label="Lists due" days={5}/>
    <button class="primary" disabled={picked.size != slate_size}>"Send the offer"</button>
  </form>
}
