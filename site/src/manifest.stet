// A table of every elephant, which is also a way into the chart without a pointer.
import extra/data_table { Query, column }
import ./invention { invented }
import ./passengers { Passenger, passengers_of }
import ./scrolling
import ./selection

const everyone = passengers_of(invented)

pub view Manifest() {
  var query = Query { page_size: 10 }
  live columns = [
    column("name", "Name"),
    column("family", "Family", filter: true),
    column("lived", "Lived", searchable: false, also_shows: ["dates"]),
    column("teacher", "Taught by"),
    column("habit", "And then"),
    column("tusk", "Favors", filter: true),
    column("seat", "Seat"),
    column("scoops", "Scoops", numeric: true),
    column("heirs", "Heirs", numeric: true),
  ]
  live table = data_table.table(everyone, it => it.name, @columns, @query, on.query: @query = value)

  <section aria-labelledby="manifest">
    <h2 id="manifest">"Passenger list"</h2>
    <p>"Everyone who ever ate here. Choose a name to light her way out."</p>
    <data_table.DataTable table={@table} label="Passengers">
      view cell(passenger, field) {
        match field {
          "name" => <Name passenger={passenger}/>
          "lived" => "{passenger.dates}"
          else => "{@table.cell_text(passenger, field)}"
        }
      }
    </data_table.DataTable>
  </section>
}

view Name(passenger: Passenger) {
  <button
    class="link family-{invented.herd.members[passenger.id].family.name}"
    on.click={
      selection.follow_elephant(passenger.id)
      scrolling.bring_scoop_into_view()
    }
  >
    <span class="swatch"></span>
    {passenger.name}
  </button>
}
