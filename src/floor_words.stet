// Words a list of homes by their floors.
import ./tower { Home }

// Says which floors these are on, as in "Floors 1–6, 9". They have to be in order.
pub fn floors_of(homes: [Home]) -> Text {
  var runs = List<(Int, Int)>()
  for home in homes {
    if runs.last() is some((_, top)) and home.floor <= top + 1 {
      runs[runs.size - 1].1 = home.floor
    } else {
      runs.push((home.floor, home.floor))
    }
  }

  if runs.is_empty() { return "" }
  texts = runs.map(((bottom, top)) => if bottom == top { "{top}" } else { "{bottom}–{top}" })
  noun = if homes[0].floor == homes[homes.size - 1].floor { "Floor" } else { "Floors" }
  "{noun} {texts.join(", ")}"
}

test "floors are described in runs" {
  homes = [1, 1, 2, 3, 5, 7, 8].map(floor => Home { id: "", label: "", floor })
  expect floors_of(homes) == "Floors 1–3, 5, 7–8"
  expect floors_of(homes[..2]) == "Floor 1" and floors_of([]) == ""
}
