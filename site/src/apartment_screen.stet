// One apartment, as a manager sees it: who has lived there, and its statement.
import time { YearMonth }
import widgets/combobox { Option }
import ../../src/homes { HomeAccount }
import ./shell { Shell }
import ./statement_view { StatementView }
import ./tenancy_dialogs { LeaseEditor, MoveIn }
import ./words

view ApartmentScreen(id: Text, edit month: YearMonth? = none) at "/apartments/{id}" in Shell {
  live account = await Server.homes.account(id, @month)
  var is_moving_in = false

  <title>"Apartment {@account.label}"</title>
  <header>
    <h1>"Apartment {@account.label}"</h1>
    <button on.click={@is_moving_in = true}>"Move someone in"</button>
  </header>
  <Tenants account={@account}/>
  <StatementView statement={@account.statement} on.month={@month = value}/>
  if @is_moving_in {
    <MoveIn
      apartment={Option { value: id, label: @account.label }}
      on.close={@is_moving_in = false}
    />
  }
}

view Tenants(account: HomeAccount) {
  live statement = account.statement
  var editing_id: Text? = none

  if account.shares.is_empty() {
    <p class="muted">
      "Nobody with an account lives here. The home earns its credit all the same."
    </p>
  }
  <ul class="list tenants">
    for share in account.shares key share.lease.id {
      lease = share.lease
      <li>
        <div>
          <b>{lease.tenant}</b>
          <small>{words.stay(lease.dates.first_day, lease.dates.last_day)}</small>
        </div>
        <span class="muted">
          "Sees {words.amount(share.credit, @statement.currency)} for {words.month(@statement.month)}"
        </span>
        <button
          class="small"
          aria-label="Change {lease.tenant}'s dates"
          on.click={@editing_id = lease.id}
        >
          "Change dates"
        </button>
        if @editing_id == lease.id {
          <LeaseEditor lease={lease} on.close={@editing_id = none}/>
        }
      </li>
    }
  </ul>
}
