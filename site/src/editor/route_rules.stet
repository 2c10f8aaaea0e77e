// The routes that this desk quotes.
import icons { Icon }
import extra/data_table { column }
import ../rules/route { Route }
import ../state/edits
import ../state/store

pub view RouteRules() {
  live columns = [
    ("origin", "From"), ("destination", "To"), ("sea_days", "Days at sea"),
    ("courier_days", "Days by courier"), ("per_container", "S$ a container"),
    ("per_cubic_meter", "S$ a m³"), ("import_tax", "Duty and tax, %"),
  ].map(((field, label)) => column(field, label, sortable: false))
    + [data_table.actions_column("Remove")]
  live table = data_table.table(store.rules.routes, route => "{route.id}", @columns)

  fn add_route() {
    edits.add_route()
    @table.show(data_table.Query {})
  }

  <div class="row">
    <p class="muted">
      "Sailing times, freight and the tax at the far end. The figures to start with are samples."
    </p>
    <button on.click={add_route()}><Icon name={icons.plus}/>"Add a route"</button>
  </div>
  <data_table.Table table={@table} label="The desk's routes">
    view cell(route, field) { <RouteCell route={route} field={field}/> }
  </data_table.Table>
  if @table.page_count > 1 { <data_table.Footer table={@table}/> }
}

view RouteCell(route: Route, field: Str) {
  fn save(changed: Route) { edits.edit_rules(it => it.set_route(changed)) }

  name = route.title()

  match field {
    "origin" => <input
      aria-label="{name}: from"
      value={route.origin}
      on.change={save(Route { ..route, origin: value })}
    />
    "destination" => <input
      aria-label="{name}: to"
      value={route.destination}
      on.change={save(Route { ..route, destination: value })}
    />
    "sea_days" => <input
      aria-label="{name}: days at sea"
      inputmode="numeric"
      value={route.sea_days}
      on.change={save(Route { ..route, sea_days: value })}
    />
    "courier_days" => <input
      aria-label="{name}: days by courier"
      inputmode="numeric"
      value={route.courier_days}
      on.change={save(Route { ..route, courier_days: value })}
    />
    "per_container" => <input
      aria-label="{name}: a container"
      inputmode="decimal"
      value={route.per_container}
      on.change={save(Route { ..route, per_container: value })}
    />
    "per_cubic_meter" => <input
      aria-label="{name}: a m³"
      inputmode="decimal"
      value={route.per_cubic_meter}
      on.change={save(Route { ..route, per_cubic_meter: value })}
    />
    "import_tax" => <input
      aria-label="{name}: duty and tax"
      inputmode="decimal"
      value={route.import_tax}
      on.change={save(Route { ..route, import_tax: value })}
    />
    else => <button
      class="ghost icon"
      aria-label="Remove {name}"
      disabled={store.rules.routes.size == 1}
      on.click={edits.edit_rules(it => it.remove_route(route.id))}
    >
      <Icon name={icons.trash_2}/>
    </button>
  }
}
