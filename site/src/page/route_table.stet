// Each airline's routes, in a table. The airline whose tab is open is the brighter one on the map.
import fields
import extra/data_table
import widgets/tabs
import ../rules/basics { Airline }
import ../rules/kinds { Mix }
import ../world/focus { Focus }
import ../world/traffic { Service }
import ./attention
import ./figures
import ./keyboard
import ./session
import ./words

pub data Row { name: Text, planes: Int, jets: Int, is_swapping: Bool, travelers: Int, full: Int? }
pub Row is fields.Fields

pub view RouteTabs() {
  <section class="routes">
    <tabs.Tabs
      id="airlines"
      aria-label="Airline"
      items={Airline.all}
      selected={attention.featured}
      on.select={attention.feature(value)}
      on.focusin={keyboard.hear_focus_in_tabs()}
    >
      view label(airline) {
        if airline == :player { "Your routes" } else { "Rival's routes" }
      }
    </tabs.Tabs>
    <tabs.Panel id="airlines"><RouteTable airline={attention.featured}/></tabs.Panel>
  </section>
}

view RouteTable(airline: Airline) {
  live columns = [
    data_table.column("name", "Route", width: 120),
    data_table.column("planes", "Planes", width: 84, numeric: true),
    data_table.column("travelers", "24 h", width: 52, numeric: true),
    data_table.column("full", "Full", width: 48, numeric: true),
  ]
  live rows = rows_of(airline)
  live table =
    data_table.table(@rows, row => row.name, @columns, default_sort: "name", is_paged: false)

  <data_table.Table
    table={@table}
    label="Routes"
    cards={false}
    empty="Drag from one city to another to open a route."
  >
    view cell(row, field) {
      match field {
        "name" => <button class="link" on.click={pin_route(airline, row.name)}>{row.name}</button>
        "planes" => <Planes row={row}/>
        "full" => <span class.packed={(row.full else 0) >= 90}>{words.percent(row.full)}</span>
        else => "{@table.cell_text(row, field)}"
      }
    }
  </data_table.Table>
}

// Each kind has a line of its own, since the column is narrow.
view Planes(row: Row) {
  planes = Mix { jets: row.jets, commuters: row.planes - row.jets }

  if planes.total() == 0 and not row.is_swapping { "0" }
  for count in words.counts(planes) { <div class="count">{count}</div> }
  if row.is_swapping { <div class="count swapping">"swapping"</div> }
}

fn services_of(airline: Airline) -> List<Service> {
  figures.traffic.services.keys().filter(service => service.airline == airline)
}

fn rows_of(airline: Airline) -> List<Row> {
  services_of(airline).filter_map(service => {
    usage = try figures.traffic.services.get(service)
    Row {
      name: session.atlas.route_name(service.route),
      planes: usage.planes.total(),
      jets: usage.planes.jets,
      is_swapping: usage.awaited is not none,
      travelers: usage.travelers,
      full: usage.percent_full(),
    }
  })
}

fn pin_route(airline: Airline, name: Str) {
  service = services_of(airline).first_where(each => session.atlas.route_name(each.route) == name)
  attention.pin(service.map(found => Focus.service(found)))
}
