// What the server saves. Rows are held in memory, and each change is synced to a log on disk before
// the reply is sent. rules.stet has the rules that every change has to follow.
part closing_rules
part log_rules
part rules
part size_rules

import time { Date, YearMonth }
import unicode
import server/members
import server/private_rows { Private }
import server/saved_state
import server/store
import ./calendar { Calendar }
import ./clock { CentsPerHour }
import ./failure_log { Failure, FailureLog }
import ./final_days
import ./money { Currency }
import ./network { Network }
import ./owed
import ./roles { Role }
import ./span { Minute, Span }
import ./supply { Service }
import ./ticks { Ticks }
import ./timeline { Timeline }
import ./tower { Tower }

// A form shows the message that follows each `where`.
pub type UserName = Text
  where not it.is_blank() and it.char_count() <= 100, "Enter a name of up to 100 characters."

pub type Name = Text
  where not it.is_blank() and it.char_count() <= 60, "Enter a name of up to 60 characters."

pub type Place = Text where it.char_count() <= 100, "Keep this to 100 characters."

pub type Note = Text where it.char_count() <= 1_000, "Keep the note to 1,000 characters."

pub type Label = Text
  where not it.is_blank() and it.char_count() <= 10, "Enter up to 10 characters, such as 12B."

pub type Floor = Int where -9 <= it <= 200, "Enter a floor from -9 to 200."

// Names that differ only in case, or in how many spaces stand together, are the same name. Older
// data may have such a pair, so the indexes on this aren't unique, and rules.stet stops a new one.
pub fn name_key(name: Str) -> Text { unicode.name_key(unicode.words(name).join(" ")) }

pub data Building { name: Name = "The tower", time_zone: Text = "UTC", currency: Currency = :usd }

pub data Apartment { label: Label, floor: Floor }

pub data ApartmentIndexes { label: store.Index<Text> }

pub ApartmentIndexes is store.Indexes<Text, Apartment> {
  fn add_keys(edit self, _id: Text, apartment: Apartment) { @label.add(name_key(apartment.label)) }
}

// `homes` has the ids of the apartments that it has supplied, at each time. Support equipment,
// such as a power panel, has no `service` and no homes.
pub data Equipment { name: Name, place: Place, service: Service?, is_backup: Bool, homes: Ticks }

pub data EquipmentIndexes { name: store.Index<Text> }

pub EquipmentIndexes is store.Indexes<Text, Equipment> {
  fn add_keys(edit self, _id: Text, equipment: Equipment) { @name.add(name_key(equipment.name)) }
}

// Has the ids of the pieces that meet it, at each time. It's met while any one of them runs, and
// doesn't apply while it has none.
pub type Need = Ticks

pub type Action =
  | reported
  | reported_again
  | repaired
  | corrected
  | withdrawn
  | noted
  | carried_over  // It was opened for the reports that were `kept` from another failure.

// One person's word that the equipment has been down since `start`.
pub data FiledReport { reporter_id: Text, start: Minute, note: Note }

// Something that one of the crew did about a failure. `failure` has the times as they gave them.
// If it ended the failure and they were asked about some reports, it has those, by their answer.
pub data Event {
  author_id: Text,
  at: Moment,
  action: Action,
  failure: Failure,
  note: Note,
  kept: List<FiledReport> = [],
  dropped: List<FiledReport> = [],
}

// Someone lives in an apartment from the start of `first_day` to the end of `last_day`.
pub data Tenancy { apartment_id: Text, first_day: Date, last_day: Date? }
  where first_day <= (last_day else first_day)

// A month has been closed, and with it all the time before `until`.
pub data Closing { month: YearMonth, until: Minute }

pub const closed_month_refusal =
  "That would change a month that has been closed. A manager can reopen it, under Credits."

pub type State {
  pub building: Building = Building {},
  pub rates: Timeline<CentsPerHour> = Timeline {},
  pub closings: List<Closing> = [],  // The latest is last.

  // By user id. Show these to others, and not email addresses.
  pub names: store.Table<Text, UserName> = store.Table(),
  pub apartments: store.Table<Text, Apartment, store.InMemory, ApartmentIndexes> = store.Table(),
  pub equipment: store.Table<Text, Equipment, store.InMemory, EquipmentIndexes> = store.Table(),
  pub needs: store.Table<Text, List<Need>> = store.Table(),  // by the id of the piece that has them
  pub logs: store.Table<Text, FailureLog> = store.Table(),   // by equipment id

  // By equipment id, the failure's position in its log, and the event's id.
  pub history: store.Table<(Text, Int, Text), Event> = store.Table(),

  // By the tenant's id and then its own. These decide who may see a credit, so they're private.
  pub tenancies: store.Table<(Text, Text), Private<Tenancy>> = store.Table(),
}

pub State is store.Tables

pub fn State.calendar(self, now: Moment) -> Calendar {
  Calendar(@building.time_zone, now, @closed_until())
}

pub fn State.closed_until(self) -> Minute { @closings.last()?.until else 0 }

pub fn State.log_of(self, equipment_id: Str) -> FailureLog {
  // The rules and the mutations both read the log through this.
  claim result.failures == (@logs.row(equipment_id)?.failures else [])

  @logs.get(equipment_id) else FailureLog {}
}

// A failure's reports, in the order that they were filed.
pub fn State.reports_of(self, equipment_id: Text, position: Int) -> List<FiledReport> {
  @history.all().under((equipment_id, position)).values().flat_map(event => event.reports())
}

fn Event.reports(self) -> List<FiledReport> {
  match @action {
    :reported | :reported_again => [
      FiledReport { reporter_id: @author_id, start: @failure.start, note: @note },
    ]
    :carried_over => @kept
    :repaired | :corrected | :withdrawn | :noted => []
  }
}

// The ids of the equipment that's down.
pub fn State.down_at(self, minute: Minute) -> Set<Text> {
  claim every id: Text { result.has(id) == owed.is_down(self, id, minute) }

  Set.of(@logs.all().keys().filter(id => @log_of(id).is_down(minute)))
}

pub const database = saved_state.Database<State>.new()

// Users sign in with an email address that they've shown is theirs. Their session is in a cookie.
pub const store_options: saved_state.Options = saved_state.Options {
  members: members.Options {
    token_transport: :cookie,
    names: :confirmed_emails,
    top_role: Role.manager.rank,  // A manager who leaves can be removed by another.
  },
}
