// One apartment, as a manager sees it: who has lived there, and its statement.
import calls
import editing { Draft }
import router
import time { YearMonth }
import widgets/combobox { Option }
import widgets/dialog
import ../../src/apartments { Details }
import ../../src/homes { HomeAccount }
import ./layout { Field, FormButtons, FormDialog }
import ./shell { Shell }
import ./statement_view { StatementView }
import ./tenancy_dialogs { LeaseEditor, MoveIn }
import ./words

view ApartmentScreen(id: Text, edit month: YearMonth? = none) at "/apartments/{id}" in Shell {
  live account = await Server.homes.account(id, @month)
  var is_moving_in = false
  var is_editing = false

  <title>"Apartment {@account.details.label}"</title>
  <header>
    <h1>"Apartment {@account.details.label}"</h1>
    <div class="row">
      <button on.click={@is_editing = true}>"Rename or remove"</button>
      <button on.click={@is_moving_in = true}>"Move someone in"</button>
    </div>
  </header>
  <Tenants account={@account}/>
  <StatementView statement={@account.statement} on.month={@month = value}/>
  if @is_editing {
    <Editor id={id} details={@account.details} on.close={@is_editing = false}/>
  }
  if @is_moving_in {
    <MoveIn
      apartment={Option { value: id, label: @account.details.label }}
      on.close={@is_moving_in = false}
    />
  }
}

view Tenants(account: HomeAccount) {
  live statement = account.statement
  var editing_id: Text? = none

  if account.shares.is_empty() {
    <p class="muted">
      "Nobody with an account lives here. The home earns its credit all the same."
    </p>
  }
  <ul class="list tenants">
    for share in account.shares key share.lease.id {
      lease = share.lease
      <li>
        <div>
          <b>{lease.tenant}</b>
          <small>{words.stay(lease.dates.first_day, lease.dates.last_day)}</small>
        </div>
        <span class="muted">
          "Sees {words.amount(share.credit, @statement.currency)} for {words.month(@statement.month)}"
        </span>
        <button
          class="small"
          aria-label="Change {lease.tenant}'s dates"
          on.click={@editing_id = lease.id}
        >
          "Change dates"
        </button>
        if @editing_id == lease.id {
          <LeaseEditor lease={lease} on.close={@editing_id = none}/>
        }
      </li>
    }
  </ul>
}

view Editor(id: Text, details: Details, on.close) {
  live decision = calls.deciding_on(details)
  var draft = Draft.of(details)

  fn remove() {
    if await dialog.confirm(
      "Remove apartment {details.label}?",
      accept: "Remove",
      is_destructive: true,
    ) {
      await Server.apartments.remove(id, @decision.seen)
      router.replace("/apartments")
    }
  }

  <FormDialog title="Apartment {details.label}" on.close={on.close()}>
    <form
      edits={edit @draft}
      key={id}
      on.submit={
        await Server.apartments.update(id, form)
        on.close()
      }
    >
      <div class="field-pair">
        <Field label="Apartment number" value={edit @draft.label} required/>
        <Field label="Floor" type="number" value={edit @draft.floor} required/>
      </div>
      <p>
        <button type="button" class="link" on.click={await remove()}>
          "It was listed by mistake"
        </button>
      </p>
      <FormButtons label="Save" on.cancel={on.close()}/>
    </form>
  </FormDialog>
}
