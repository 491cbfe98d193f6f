// Who lives where, and since when. Only a manager sees or changes this.
import calls { Edit, Seen }
import time { Date }
import server/backend { Now, Staff, Tx }
import server/private_rows { Private }
import ./access
import ./account
import ./final_days
import ./state { State, Tenancy }
import ./tower { Tower }

// `last_day` is none while there's no date for moving out.
pub data Dates { first_day: Date, last_day: Date? }

pub data Lease {
  key id: Text,
  tenant_id: Text,
  tenant: Text,
  apartment_id: Text,
  label: Text,
  dates: Dates,
}

// The latest to move in comes first.
pub fn leases(db: State, manager: Staff) -> List<Lease> {
  // These are just the tenancies that are saved, each with its tenant's name.
  claim every lease in result {
    lease.tenant == (db.names.row(lease.tenant_id) else "")
      and any key: (Text, Text) { lease.is_saved_as(db, key) }
  }

  claim every key: (Text, Text) {
    if db.tenancies.row(key) is not none {
      any lease in result { lease.is_saved_as(db, key) }
    }
  }

  var all = access.all_tenancies(db, manager).map(((id, tenant_id, tenancy)) => Lease {
    id,
    tenant_id,
    tenant: account.name_of(db, tenant_id),
    apartment_id: tenancy.apartment_id,
    label: db.apartments.get(tenancy.apartment_id)?.label else "",
    dates: Dates { first_day: tenancy.first_day, last_day: tenancy.last_day },
  })

  all.sort_by(lease => -lease.dates.first_day.day_number())
  all
}

spec fn Lease.is_saved_as(self, db: State, key: (Text, Text)) -> Bool {
  access.saved_tenancy(db, key) is some((id, tenant_id, tenancy))
    and (@id, @tenant_id, @apartment_id) == (id, tenant_id, tenancy.apartment_id)
    and @dates == Dates { first_day: tenancy.first_day, last_day: tenancy.last_day }
}

pub fn Dates.overlap(self, other: Dates) -> Bool {
  not (@ends_before(other.first_day) or other.ends_before(@first_day))
}

pub fn Dates.has(self, day: Date) -> Bool { @first_day <= day and not @ends_before(day) }

pub fn Dates.ends_before(self, day: Date) -> Bool { @last_day is some(last) and last < day }

fn Dates.tenancy_in(self, apartment_id: Str) -> Tenancy {
  Tenancy { apartment_id, first_day: @first_day, last_day: @last_day }
}

export query today(_: Staff, db: State, now: Now) -> Date { db.calendar(now).today() }

export mutation move_in(
  manager: Staff,
  edit db: State,
  edit tx: Tx,
  tenant_id: Text,
  apartment_id: Text,
  first_day: Date,
) {
  if not db.names.has(tenant_id) { fail calls.invalid("That person is no longer listed.") }
  save(edit db, manager, tx.new_id(), tenant_id, apartment_id, Dates { first_day, last_day: none })
}

export mutation set_dates(
  manager: Staff,
  edit db: State,
  edit tx: Tx,
  id: Text,
  change: Edit<Dates>,
) -> Dates {
  lease = find(db, manager, id)
  dates = change.over(lease.dates)
  save(edit db, manager, id, lease.tenant_id, lease.apartment_id, dates)
  check_keeps_final_days(db, manager, tx.now, lease, dates)
  dates
}

// This is for a mistake. Someone who has moved out gets a last day instead, and keeps their
// credits.
export mutation remove(manager: Staff, edit db: State, edit tx: Tx, seen: Seen<Lease>) {
  lease = find(db, manager, seen.value.id)
  seen.check_unchanged(lease)
  check_keeps_final_days(db, manager, tx.now, lease, none)
  db.tenancies.remove((lease.tenant_id, lease.id))
}

fn find(db: State, manager: Staff, id: Str) -> Lease {
  all = leases(db, manager)
  copy (all.first_where(it => it.id == id)
    else fail calls.not_found("That tenancy has been removed."))
}

fn save(edit db: State, manager: Staff, id: Str, tenant_id: Str, apartment_id: Str, dates: Dates) {
  if not db.apartments.has(apartment_id) {
    fail calls.invalid("That apartment is no longer listed.")
  }

  if dates.ends_before(dates.first_day) {
    fail calls.invalid("That's before they moved in.", field: "last_day")
  }

  // Otherwise they'd be shown the same credit twice.
  for other in leases(db, manager) {
    is_same_home = other.tenant_id == tenant_id and other.apartment_id == apartment_id
    if is_same_home and other.id != id and other.dates.overlap(dates) {
      fail calls.invalid("{other.tenant} is already listed in {other.label} on some of those days.")
    }
  }

  db.tenancies.put((tenant_id, id), Private(tenant_id, dates.tenancy_in(apartment_id)))
}

fn check_keeps_final_days(db: State, manager: Staff, now: Moment, lease: Lease, kept: Dates?) {
  month = closed_month_taken(db, manager, now, [lease], kept) else return
  fail calls.invalid(
    "That would take from {lease.tenant} a day on which {lease.label} lost service, in a closed month. {month} has to be reopened first."
  )
}

// Names the earliest closed month in which these would give up time without service, if they had
// only the days `kept`.
pub fn closed_month_taken(
  db: State,
  _manager: Staff,
  now: Moment,
  changed: [Lease],
  kept: Dates?,
) -> Text? {
  whole = Tower(db, now)
  losses = changed.filter_map(lease => {
    was = lease.dates.tenancy_in(lease.apartment_id)
    final_days.first_loss_taken(whole, was, kept?.tenancy_in(lease.apartment_id))
  })

  whole.calendar.describe_month(try losses.min())
}
