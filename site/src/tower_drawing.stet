// The tower from the street, with a window for each home.
import icons { Icon }
import ../../src/board { Light }
import ../../src/supply { BoardStatus }
import ./floors

table Look | words: Str            | class_name: Literal {
  fine     | "In service"          | "fine"
  at_risk  | "At risk"             | "at-risk"
  no_water | "No water"            | "out water"
  no_heat  | "No heat"             | "out heat"
  neither  | "No water or heat"    | "out both"
  unlisted | "No equipment listed" | "unlisted"
}

table look_of(water: BoardStatus, heat: BoardStatus) -> Look {
  :out        | :out        => :neither
  :out        | _           => :no_water
  _           | :out        => :no_heat
  :at_risk    | _           => :at_risk
  _           | :at_risk    => :at_risk
  :unsupplied | :unsupplied => :unlisted
  _           | _           => :fine
}

// It has all its services, but something that it rests on is down.
pub fn is_at_risk(light: Light) -> Bool { look_of(light.water, light.heat) is :at_risk }

// If any homes are `marked`, the others are dimmed.
pub view TowerDrawing(lights: List<Light>, marked: List<Text>) {
  live marked_ids = Set.of(marked)
  live looks = Look.all.filter(look => lights.any(it => look_of(it.water, it.heat) == look))

  <figure class="night" aria-label="Each home, by floor">
    <div class="tower">
      for (floor, on_floor) in floors.from_the_top(lights, light => light.floor) key floor {
        <div class="floor">
          for light in on_floor {
            <Pane light={light} is_dim={not marked.is_empty() and not @marked_ids.has(light.id)}/>
          }
        </div>
      }
    </div>
    <figcaption>
      for look in @looks {
        <span><i class="pane {look.class_name}"></i>{look.words}</span>
      }
    </figcaption>
  </figure>
}

view Pane(light: Light, is_dim: Bool) {
  live look = look_of(light.water, light.heat)
  live label: Text = "{light.label}: {@look.words}"

  <span
    class="pane {@look.class_name}"
    class.dim={is_dim}
    role="img"
    aria-label={@label}
    data-tip={@label}
  >
    {light.label}
    if light.water is :out { <Icon name={icons.droplet}/> }
    if light.heat is :out { <Icon name={icons.flame}/> }
  </span>
}
