// The list of equipment.
import icons { Icon }
import extra/data_table { DataTable, column }
import ../../src/account
import ../../src/equipment { Listing }
import ./service_mark { ServiceLabel }
import ./shell { Shell }

view EquipmentScreen() at "/equipment" in Shell {
  live me = await Server.account.me()
  live listings = await Server.equipment.list()
  live columns = [
    column("name", "Name"),
    column("kind", "Supplies", filter: true),
    column("floors", "To"),
    column("homes", "Homes"),
    column("needs", "Needs", sortable: false, cell_class: "wrap"),
    column("place", "Where it is"),
  ]
  live table = data_table.table(@listings, listing => listing.id, @columns)

  <title>"Equipment"</title>
  <header>
    <hgroup>
      <h1>"Equipment"</h1>
      <p>
        "A home keeps a service for as long as any one piece that supplies it is running. A piece is stopped while any of its needs isn't met."
      </p>
    </hgroup>
    if @me.is_manager {
      <a class="button primary" href="/equipment/new"><Icon name={icons.plus}/>"Add equipment"</a>
    }
  </header>
  <DataTable table={@table} label="Equipment" empty="No equipment is listed yet.">
    view cell(listing, field) {
      match field {
        "name" => <Name listing={listing} may_edit={@me.is_manager}/>
        "kind" => <ServiceLabel service={listing.service}/>
        "needs" => for i, need in listing.needs key i { <div class="need">{need}</div> }
        else => "{@table.cell_text(listing, field)}"
      }
    }
  </DataTable>
}

view Name(listing: Listing, may_edit: Bool) {
  <span class="row">
    if may_edit {
      <a class="row-link" href="/equipment/{listing.id}">{listing.name}</a>
    } else {
      {listing.name}
    }
    if listing.is_backup { <span class="badge">"Backup"</span> }
    if listing.is_stopped { <span class="badge warning">"Stopped"</span> }
    if listing.is_retired { <span class="badge">"Retired"</span> }
  </span>
}
