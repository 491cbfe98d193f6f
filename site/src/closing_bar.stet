// Says whether a month's credits are final, and lets a manager close or reopen it.
import calls
import icons { Icon }
import widgets/dialog
import ../../src/closing { Approval }
import ../../src/credits { MonthAccount }
import ./words

pub view ClosingBar(account: MonthAccount) {
  live name = words.month(account.month)

  <div class="alert closing" class.success={account.standing is :closed}>
    match account.standing {
      :running => <p>"{@name} isn't over, so its credits may still grow."</p>
      :ended => {
        <p>
          "Close {@name} before you put its credits on the rent, so that nothing can change them."
        </p>
        <CloseButton key={@name} account={account}/>
      }
      :closed => {
        <p>"{@name} is closed, and its credits are final."</p>
        if account.last_closed == account.month { <ReopenButton account={account}/> }
      }
    }
  </div>
}

view CloseButton(account: MonthAccount) {
  live approval = Approval {
    month: account.month,
    credits: account.rows.map(row => row.figures.credit),
  }

  live decision = calls.deciding_on(@approval)

  fn close() {
    total = words.amount(account.total, account.currency)
    detail: Text = "Its credits, {total} in all, become final. Earlier months with no time without service close along with it."
    if await dialog.confirm(
      "Close {words.month(account.month)}?",
      detail: detail,
      accept: "Close it",
    ) {
      await Server.closing.close(@decision.seen)
    }
  }

  <button class="primary" on.click={await close()}>
    <Icon name={icons.lock}/>"Close the month"
  </button>
}

view ReopenButton(account: MonthAccount) {
  fn reopen() {
    month = account.month
    detail = "Credits that are already on the rent could then change, here and in any month that was closed with it."
    if await dialog.confirm("Reopen {words.month(month)}?", detail: detail, accept: "Reopen it") {
      await Server.closing.reopen(month)
    }
  }

  <button on.click={await reopen()}><Icon name={icons.lock_open}/>"Reopen"</button>
}
