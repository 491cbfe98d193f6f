// The manager's screens for adding and changing a piece of equipment.
import editing { Draft }
import router
import ../../src/equipment { Details }
import ../../src/needs
import ../../src/supply { Service }
import ../../src/tower { Home }
import ./effective_field { EffectiveField }
import ./floors
import ./layout { Field, FormButtons }
import ./need_forms { Needs }
import ./shell { Shell }
import ./words

view NewEquipment() at "/equipment/new" in Shell {
  live choices = await Server.equipment.choices()
  var draft = Draft<Details>.blank()
  var is_support = false

  <title>"Add equipment"</title>
  <h1>"Add equipment"</h1>
  <form
    class="equipment-form"
    edits={edit @draft}
    key={1}
    on.submit={
      _ = await Server.equipment.add(form)
      router.push("/equipment")
    }
  >
    <div class="card stack">
      <label>
        "Supplies"
        <select
          name="service"
          on.change={
            @is_support = value == ""
            if @is_support { @draft.homes.set([]) }
          }
        >
          for service in Service.all { <option value={service}>{service.title}</option> }
          <option value="">"Support"</option>
        </select>
      </label>
      <DetailFields draft={edit @draft}/>
      if @is_support {
        <input type="hidden" name="effective" value="now"/>
      } else {
        <EffectiveField is_from_start={not @choices.has_failures}/>
      }
    </div>
    if @is_support {
      <p class="alert">
        "Support equipment, such as a power panel, has no homes. Once it's added, open each piece that depends on it, and give that a need."
      </p>
    } else {
      <HomePicker homes={@choices.homes} chosen={edit @draft.homes}/>
    }
    <FormButtons label="Add" on.cancel={router.push("/equipment")}/>
  </form>
}

view EditEquipment(id: Text) at "/equipment/{id}" in Shell {
  live choices = await Server.equipment.choices()
  live saved = await Server.equipment.one(id)
  live saved_needs = await Server.needs.of_piece(id)
  live listings = await Server.equipment.list()
  var draft = Draft.of(@saved.details)
  live outcome = what_is_dated_back(@saved.details.homes, @draft.homes.value() else [])

  <title>{@saved.details.name}</title>
  <hgroup>
    <h1>{@saved.details.name}</h1>
    if @saved.service is some(service) {
      <p>
        "It supplies {service.name}. To retire it, choose no homes, and take it out of any need."
      </p>
    } else {
      <p>
        "It's support equipment, so it has no homes. It's retired while no piece in use needs it."
      </p>
    }
  </hgroup>
  <form
    class="equipment-form"
    edits={edit @draft}
    key={id}
    on.submit={
      await Server.equipment.update(id, form)
      router.push("/equipment")
    }
  >
    <div class="card stack">
      <DetailFields draft={edit @draft}/>
      if @saved.service is none {
        <input type="hidden" name="effective" value="now"/>
      } else {
        <EffectiveField is_from_start={false} if_dated_back={@outcome}/>
      }
    </div>
    if @saved.service is not none {
      <HomePicker homes={@choices.homes} chosen={edit @draft.homes}/>
    }
    <FormButtons label="Save" on.cancel={router.push("/equipment")}/>
  </form>
  <Needs
    id={id}
    saved={@saved_needs}
    others={@listings.filter(it => it.id != id)}
    has_failures={@choices.has_failures}
  />
}

fn what_is_dated_back(saved_ids: [Text], chosen_ids: [Text]) -> Text {
  moved = effective_field.count_moved(saved_ids, chosen_ids)
  if moved == 0 {
    "No tick has changed, so the whole list will be dated back. From then on it supplies just the homes that are ticked."
  } else {
    "Only the {words.homes(moved)} that you ticked or unticked will be dated back. Every other home keeps its history."
  }
}

view DetailFields(edit draft: Draft<Details>) {
  <Field label="Name" value={edit @draft.name} placeholder="Upper booster pump" required/>
  <Field label="Where it is" value={edit @draft.place} placeholder="Pump room, level 10"/>
  <label><input type="checkbox" checked={edit @draft.is_backup}/>"It's a backup"</label>
}

// The tower, with a box to tick for each home.
view HomePicker(homes: List<Home>, edit chosen: Draft<List<Text>>) {
  live ids = @chosen.value() else []

  fn toggle(group: List<Home>) {
    others = @ids.filter(id => not group.any(home => home.id == id))
    has_all = group.all(home => @ids.has(home.id))
    @chosen.set(if has_all { others } else { others + group.map(home => home.id) })
  }

  <div class="card stack">
    <div class="row">
      <h2>"Supplies {@ids.size.with_noun("home", "homes")}"</h2>
      <button type="button" class="small end" on.click={toggle(homes)}>
        if @ids.size == homes.size { "Choose none" } else { "Choose all" }
      </button>
    </div>
    if homes.is_empty() {
      <p class="empty"><a href="/apartments">"List the apartments first."</a></p>
    }
    <div class="picker">
      for (floor, on_floor) in floors.from_the_top(homes, home => home.floor) key floor {
        <button type="button" class="ghost small" on.click={toggle(on_floor)}>
          "Floor {floor}"
        </button>
        <div>
          for home in on_floor {
            <label>
              <input type="checkbox" value={home.id} checked={edit @chosen}/>{home.label}
            </label>
          }
        </div>
      }
    </div>
  </div>
}
