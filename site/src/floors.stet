// Groups homes by floor, with the top floor first, as a drawing of the tower has them. The homes
// have to be in order of their floors.
pub fn from_the_top<T: Copy + Owned>(homes: [T], floor_of: fn(T) -> Int) -> List<(Int, List<T>)> {
  var floors = Map<Int, List<T>>()
  for home in homes { floors.get_or_insert(floor_of(home), []).push(home) }
  floors.map((floor, on_floor) => (floor, copy on_floor)).reversed()
}
