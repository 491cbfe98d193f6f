// The manager's forms for moving someone in, and for changing their dates.
import calls
import editing { Draft }
import text_search
import widgets/combobox { Option, SearchableSelect }
import widgets/dialog
import ../../src/apartments
import ../../src/people
import ../../src/tenancies { Lease }
import ./layout { Field, FormButtons, FormDialog }

// Either the person or the apartment may have been chosen already.
pub view MoveIn(person: Option? = none, apartment: Option? = none, on.close) {
  live everyone = Server.people.list()
  live listings = Server.apartments.list()
  live today = Server.tenancies.today()
  live person_options =
    (@everyone else []).map(it => Option { value: it.id, label: "{it.name} ({it.email})" })
  live home_options = (@listings else []).map(it => Option { value: it.id, label: it.label })

  <FormDialog title="Move someone in" on.close={on.close()}>
    <form
      on.submit={
        // allow(unchecked-edit): This adds a tenancy, and only suggests today for it.
        await Server.tenancies.move_in(form)
        on.close()
      }
    >
      <Choice label="Tenant" name="tenant_id" options={@person_options} initial={person}/>
      <Choice label="Apartment" name="apartment_id" options={@home_options} initial={apartment}/>
      if @today is some(day) {
        <Field
          label="First day"
          hint="They'll see the home's credits from this day on."
          name="first_day"
          type="date"
          value={day}
          required
        />
      }
      <FormButtons label="Move in" on.cancel={on.close()}/>
    </form>
  </FormDialog>
}

view Choice(label: Str, name: HtmlName, options: List<Option>, initial: Option?) {
  var typed = ""
  live matches = options.filter(option => text_search.contains(option.label, @typed))

  <div class="field">
    <label for="choose-{name}">{label}</label>
    <SearchableSelect
      id="choose-{name}"
      name={name}
      options={@matches}
      initial={initial}
      mode={:auto_highlight}
      on.search={@typed = value}
      required
    />
  </div>
}

pub view LeaseEditor(lease: Lease, on.close) {
  live decision = calls.deciding_on(lease)
  var draft = Draft.of(lease.dates)

  fn remove() {
    detail = "They'll no longer see any of this home's credits. If they've moved out, give them a last day instead."
    if await dialog.confirm(
      "Remove this tenancy?",
      detail: detail,
      accept: "Remove",
      is_destructive: true,
    ) {
      await Server.tenancies.remove(@decision.seen)
      await on.close()
    }
  }

  <FormDialog title="{lease.tenant} in {lease.label}" on.close={on.close()}>
    <form
      edits={edit @draft}
      key={lease.id}
      on.submit={
        await Server.tenancies.set_dates(lease.id, form)
        on.close()
      }
    >
      <div class="field-pair">
        <Field label="First day" type="date" value={edit @draft.first_day} required/>
        <Field
          label="Last day"
          hint="Blank if they're staying."
          type="date"
          value={edit @draft.last_day}
        />
      </div>
      <p>
        <button type="button" class="link" on.click={await remove()}>
          "They never lived here"
        </button>
      </p>
      <FormButtons label="Save" on.cancel={on.close()}/>
    </form>
  </FormDialog>
}
