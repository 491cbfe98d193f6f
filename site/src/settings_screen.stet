// The manager's settings.
import calls
import editing { Draft }
import widgets/toasts
import ../../src/building { Details, RateChange }
import ../../src/money { Currency }
import ./effective_field { EffectiveField }
import ./layout { Field }
import ./shell { Shell }
import ./words

view SettingsScreen() at "/settings" in Shell {
  live settings = await Server.building.settings()
  live time_zones = await Server.building.time_zones()

  <title>"Settings"</title>
  <h1>"Settings"</h1>
  <div class="columns top">
    <HourlyCredit rates={@settings.rates} currency={@settings.details.currency}/>
    <BuildingForm details={@settings.details} time_zones={@time_zones}/>
  </div>
}

view HourlyCredit(rates: List<RateChange>, currency: Currency) {
  live decision = calls.deciding_on(rates)
  var saves = 0

  <div class="card stack">
    <hgroup>
      <h2>"Hourly rent credit"</h2>
      <p>"What a home earns for each hour without water, heat or both, counted by the minute."</p>
    </hgroup>
    if rates.is_empty() {
      <p class="alert warning">"No credit is set, so homes earn nothing yet."</p>
    }
    <ul class="list rates">
      for i, change in rates key i {
        <li>
          <div>
            <strong>"{words.amount(change.rate, currency)} an hour"</strong>
            <small>
              if change.since is some(since) {
                "Since {words.full_time(since)}"
              } else {
                "From the start"
              }
            </small>
          </div>
          if i == 0 { <span class="badge success">"Current"</span> }
        </li>
      }
    </ul>
    <form
      on.submit={
        await Server.building.set_rate(@decision.seen, form)
        form.reset()
        @saves += 1
      }
    >
      <Field label="Credit for each hour" name="rate" inputmode="decimal" required/>
      <EffectiveField key={@saves} is_from_start={rates.is_empty()}/>
      <footer><button class="primary">"Set the credit"</button></footer>
    </form>
  </div>
}

view BuildingForm(details: Details, time_zones: List<Text>) {
  var draft = Draft.of(details)

  <form
    class="card"
    edits={edit @draft}
    key={1}
    on.submit={
      await Server.building.update(form)
      toasts.show("Saved.", kind: :success)
    }
  >
    <h2>"The building"</h2>
    <Field label="Name" value={edit @draft.name} required/>
    <div class="field">
      <label>
        "Time zone"
        <select value={edit @draft.time_zone}>
          for name in time_zones { <option value={name}>{name.replace("_", " ")}</option> }
        </select>
      </label>
      <small class="muted">
        "Everyone sees and enters times in this zone, and months end by it."
      </small>
    </div>
    <label>
      "Currency"
      <select value={edit @draft.currency}>
        for currency in Currency.all { <option value={currency}>{currency.title}</option> }
      </select>
    </label>
    <footer><button>"Save"</button></footer>
  </form>
}
