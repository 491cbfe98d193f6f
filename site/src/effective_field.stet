// Asks when a manager's change takes effect, for a mutation's `effective` parameter.
import ./layout { Field }

// `if_dated_back` is shown unless the change starts now.
pub view EffectiveField(is_from_start: Bool, if_dated_back: Text? = none) {
  var chosen: Text? = none
  live usual = if is_from_start { "always" } else { "now" }
  live choice: Text = @chosen else Text(@usual)

  <div class="field-pair">
    <div class="field">
      <label>
        "Takes effect"
        <select name="effective" value={@usual} on.change={@chosen = value}>
          <option value="now">"From now on"</option>
          <option value="since">"From an earlier day"</option>
          <option value="always">"From the start"</option>
        </select>
      </label>
      <small class="muted">
        if @choice == "now" {
          "Credits that have been earned stay as they are."
        } else {
          "Credits are worked out again, in months that aren't closed."
        }
      </small>
    </div>
    if @choice == "since" {
      <Field label="First day" name="effective.since" type="date" required/>
    }
  </div>
  if @choice != "now" and if_dated_back is some(outcome) {
    <p class="alert" role="status">{outcome}</p>
  }
}

// How many have been ticked or unticked. If it's none, a dated-back save dates back the whole list.
pub fn count_moved(saved_ids: [Text], chosen_ids: [Text]) -> Int {
  (saved, chosen) = (Set.of(saved_ids), Set.of(chosen_ids))
  chosen.difference(saved).size + saved.difference(chosen).size
}
