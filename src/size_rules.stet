// The limits on a tower's equipment. rules.stet runs them after every change.
//
// The board goes through all the equipment, and so does each change once a month is closed. These
// keep that well inside a request's memory and time. test/full_towers.py tries each of them.
part of state

const too_many_pieces = "The tower is full. It can list 5,000 pieces of equipment."

const too_many_home_ticks =
  "The tower is full. Its equipment's homes can be ticked or unticked 300,000 times in all."

const too_many_need_ticks =
  "The tower is full. Its needs' pieces can be ticked or unticked 10,000 times in all."

// A rule's message has to be a literal, so each limit is read from its message at build time.
const max_pieces = number_in(too_many_pieces)
const max_home_ticks = number_in(too_many_home_ticks)
const max_need_ticks = number_in(too_many_need_ticks)

fn number_in(message: Str) -> Int {
  numbers = message.replace(",", "").words().list().filter_map(word => word.to_int())
  [number] = numbers else panic("a limit's message has one number")
  number
}

// A tower that an earlier release let past a limit is only refused what would take it further.
fn guard_the_size(before: State, after: State, edit tx: saved_state.Tx) {
  State { equipment, needs, .. } = after
  tx.guard_rule(
    "there's room for the equipment",
    equipment.size() <= max(max_pieces, before.equipment.size()),
    message: too_many_pieces,
  )

  tx.guard_rule(
    "there's room for the equipment's homes",
    equipment.total_change(before.equipment, it => it.homes.size()) <= 0
      or equipment.all().map(row => row.value().homes.size()).sum() <= max_home_ticks,
    message: too_many_home_ticks,
  )

  tx.guard_rule(
    "there's room for the equipment's needs",
    needs.total_change(before.needs, row => row.sum(need => need.size())) <= 0
      or needs.all().map(row => row.value().sum(need => need.size())).sum() <= max_need_ticks,
    message: too_many_need_ticks,
  )
}
