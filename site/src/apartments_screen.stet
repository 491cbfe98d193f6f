// The list of apartments, and the manager's forms for adding to it.
import icons { Icon }
import extra/data_table { DataTable, column }
import widgets/tabs
import widgets/toasts
import ../../src/account
import ../../src/apartments
import ./layout { Field, FormButtons, FormDialog }
import ./shell { Shell }

view ApartmentsScreen() at "/apartments" in Shell {
  live me = await Server.account.me()
  live listings = await Server.apartments.list()
  live columns = [
    column("label", "Apartment"),
    column("floor", "Floor"),
    column("water", "Water from", cell_class: "wrap"),
    column("heat", "Heat from", cell_class: "wrap"),
  ]
  live table = data_table.table(@listings, listing => listing.id, @columns)
  var is_adding = false

  <title>"Apartments"</title>
  <header>
    <h1>"Apartments"</h1>
    if @me.is_manager {
      <button class="primary" on.click={@is_adding = true}>
        <Icon name={icons.plus}/>
        "Add apartments"
      </button>
    }
  </header>
  <DataTable table={@table} label="Apartments" empty="No apartments are listed yet.">
    view cell(listing, field) {
      text = @table.cell_text(listing, field)
      if field == "label" and @me.is_manager {
        <a class="row-link" href="/apartments/{listing.id}">{text}</a>
      } else if text.is_empty() {
        <span class="badge warning">"Nothing listed"</span>
      } else {
        {text}
      }
    }
  </DataTable>
  if @is_adding { <AddApartments on.close={@is_adding = false}/> }
}

table Batch | title: Str {
  floors    | "Whole floors"
  one       | "One apartment"
}

view AddApartments(on.close) {
  var batch = Batch.floors

  <FormDialog title="Add apartments" on.close={on.close()}>
    <tabs.Tabs
      id="batch"
      aria-label="How many"
      items={Batch.all}
      selected={@batch}
      on.select={@batch = value}
    >
      view label(tab) { {tab.title} }
    </tabs.Tabs>
    <tabs.Panel id="batch">
      match @batch {
        :floors => <FloorsForm on.close={on.close()}/>
        :one => <OneApartmentForm on.close={on.close()}/>
      }
    </tabs.Panel>
  </FormDialog>
}

view FloorsForm(on.close) {
  <form
    on.submit={
      count = await Server.apartments.add_floors(form)
      toasts.show("Added {count.with_noun("apartment", "apartments")}.", kind: :success)
      on.close()
    }
  >
    <div class="field-pair">
      <Field label="First floor" name="first" type="number" value="1" required/>
      <Field label="Last floor" name="last" type="number" required/>
    </div>
    <Field
      label="Doors on each floor"
      hint="On floor 3, “A B” gives 3A and 3B, and “01 02” gives 301 and 302."
      name="doors"
      placeholder="A B C D"
      required
    />
    <FormButtons label="Add" on.cancel={on.close()}/>
  </form>
}

view OneApartmentForm(on.close) {
  <form
    on.submit={
      await Server.apartments.add(form)
      toasts.show("Added 1 apartment.", kind: :success)
      on.close()
    }
  >
    <div class="field-pair">
      <Field label="Apartment number" name="label" required/>
      <Field label="Floor" name="floor" type="number" required/>
    </div>
    <FormButtons label="Add" on.cancel={on.close()}/>
  </form>
}
