// A piece's needs, and the manager's forms for adding and changing one.
import editing { Draft }
import icons { Icon }
import ../../src/equipment { Listing }
import ../../src/needs { Details, Saved }
import ./effective_field { EffectiveField }
import ./layout { FormButtons, FormDialog }
import ./service_mark { ServiceIcon }

// `others` is all the equipment but this piece.
pub view Needs(id: Text, saved: List<Saved>, others: List<Listing>, has_failures: Bool) {
  var is_adding = false
  var changing: Int? = none
  live shown = saved.filter(need => not need.has_had.is_empty())

  <section class="needs">
    <header class="row">
      <hgroup>
        <h2>"Needs"</h2>
        <p>"It's stopped unless all of its needs are met. Each is saved by itself."</p>
      </hgroup>
      <button class="end" on.click={@is_adding = true}>
        <Icon name={icons.plus}/>"Add a need"
      </button>
    </header>
    if @shown.is_empty() { <p class="muted">"It doesn't need any other equipment."</p> }
    <ul class="list">
      for need in @shown {
        is_removed = need.details.pieces.is_empty()
        names = names_of(others, if is_removed { need.has_had } else { need.details.pieces })
        <li>
          <div class.muted={is_removed}>{names}</div>
          if is_removed { <span class="badge">"Removed"</span> }
          <button
            class="small"
            aria-label="Change the need for {names}"
            on.click={@changing = need.position}
          >
            "Change"
          </button>
        </li>
      }
    </ul>
  </section>
  if @is_adding {
    <NewNeed id={id} others={others} has_failures={has_failures} on.close={@is_adding = false}/>
  }
  if saved.first_where(need => need.position == @changing) is some(need) {
    <EditNeed id={id} need={need} others={others} on.close={@changing = none}/>
  }
}

fn names_of(equipment: [Listing], ids: [Text]) -> Text {
  equipment.filter(it => ids.has(it.id)).map(it => it.name).join(" or ")
}

view NewNeed(id: Text, others: List<Listing>, has_failures: Bool, on.close) {
  var draft = Draft<Details>.blank()

  <FormDialog title="Add a need" on.close={on.close()}>
    <form
      edits={edit @draft}
      key={id}
      on.submit={
        await Server.needs.add(id, form)
        on.close()
      }
    >
      <PiecePicker pieces={others} chosen={edit @draft.pieces}/>
      <EffectiveField is_from_start={not has_failures}/>
      <FormButtons label="Add the need" on.cancel={on.close()}/>
    </form>
  </FormDialog>
}

view EditNeed(id: Text, need: Saved, others: List<Listing>, on.close) {
  var draft = Draft.of(need.details)
  live outcome = what_is_dated_back(need.details.pieces, @draft.pieces.value() else [])

  <FormDialog title="Change a need" on.close={on.close()}>
    <form
      edits={edit @draft}
      key="{id}/{need.position}"
      on.submit={
        await Server.needs.update(id, need.position, form)
        on.close()
      }
    >
      <PiecePicker pieces={others} chosen={edit @draft.pieces}/>
      <small class="muted">"To remove the need, untick them all."</small>
      <EffectiveField is_from_start={false} if_dated_back={@outcome}/>
      <FormButtons label="Save the need" on.cancel={on.close()}/>
    </form>
  </FormDialog>
}

fn what_is_dated_back(saved_ids: [Text], chosen_ids: [Text]) -> Text {
  moved = effective_field.count_moved(saved_ids, chosen_ids)
  if moved == 0 {
    "No tick has changed, so the whole need will be dated back. From then on it has just the pieces that are ticked."
  } else {
    "Only the {moved.with_noun("piece", "pieces")} that you ticked or unticked will be dated back. Every other piece keeps its history."
  }
}

view PiecePicker(pieces: List<Listing>, edit chosen: Draft<List<Text>>) {
  <fieldset class="choices">
    <legend>"The need is met while any one of these runs"</legend>
    if pieces.is_empty() { <p class="muted">"No other equipment is listed yet."</p> }
    for piece in pieces {
      <label>
        <input type="checkbox" value={piece.id} checked={edit @chosen}/>
        <span class="service-label"><ServiceIcon service={piece.service}/>{piece.name}</span>
      </label>
    }
  </fieldset>
}
