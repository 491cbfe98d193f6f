// One apartment, as a manager sees it.
import time { YearMonth }
import ../../src/homes
import ./shell { Shell }
import ./statement_view { StatementView }

view ApartmentScreen(id: Text, edit month: YearMonth? = none) at "/apartments/{id}" in Shell {
  live account = await Server.homes.account(id, @month)

  <title>"Apartment {@account.label}"</title>
  <header><h1>"Apartment {@account.label}"</h1></header>
  <StatementView statement={@account.statement} on.month={@month = value}/>
}
