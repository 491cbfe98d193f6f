// One waiting repair, and what it would do for the tower.
import icons { Icon }
import locale
import ../../src/board { Job }
import ../../src/outlook { Outlook }
import ./service_mark { ServiceIcon }
import ./words

pub view JobCard(job: Job, is_first: Bool, on.repair, ...article) {
  live piece = job.piece
  live is_best = is_first and not job.restores.is_empty()

  <article class="card job {service_mark.class_of(@piece.service)}" class.best={@is_best} ...>
    if @is_best {
      <p class="flag"><Icon name={icons.wrench}/>"Fix this first"</p>
    }
    <div class="job-title">
      <hgroup>
        <h2><ServiceIcon service={@piece.service}/>{@piece.name}</h2>
        if not @piece.place.is_blank() { <p>{@piece.place}</p> }
      </hgroup>
      <p class="down-for">
        <small class="muted">"Down for"</small><b>{words.length(job.minutes)}</b>
      </p>
    </div>
    <p class="effect">{effect(job)}</p>
    if not job.outlook.starts.is_empty() {
      <p class="starts">"It would set {locale.list(job.outlook.starts)} running."</p>
    }
    if job.outlook.blocked > 0 {
      <p class="in-the-way warning">{obstacles(job.outlook)}</p>
    }
    if not job.latest_note.is_empty() { <blockquote>{job.latest_note}</blockquote> }
    <div class="row">
      <small class="muted reporters">
        "Since {words.short_time(job.since)}. Reported by {locale.list(job.reporters)}."
      </small>
      <a
        class="button ghost small"
        href="/log/{@piece.id}/{job.failure.position}"
        aria-label="Details of {@piece.name}"
      >
        "Details"
      </a>
      <button class="small" aria-label="Mark {@piece.name} repaired" on.click={on.repair()}>
        <Icon name={icons.check}/>
        "Mark repaired"
      </button>
    </div>
  </article>
}

fn effect(job: Job) -> Text {
  Outlook { services, water, heat, still_without_other, blocked, carried, .. } = job.outlook
  if job.restores.is_empty() {
    if blocked > 0 { return "Repairing it alone restores no home." }
    return "No home is without {services.map(it => it.name).join(" or ")} because of it. Other equipment is carrying its {words.homes(carried)}."
  }

  homes = "{words.homes(job.restores.size)} on {job.floors.lower_ascii()}"
  (restored, lacking) = if heat == 0 {
    ("water to {homes}", "have no heat")
  } else if water == 0 {
    ("heat to {homes}", "have no water")
  } else {
    ("{homes} (water to {water}, heat to {heat})", "lack one of the two")
  }

  if still_without_other == 0 { return "Repairing it restores {restored}." }
  "Repairing it restores {restored}, though {still_without_other} would still {lacking}."
}

fn obstacles(ahead: Outlook) -> Text {
  verb = if ahead.in_the_way.size == 1 { "is" } else { "are" }
  "It isn't enough for {words.homes(ahead.blocked)}, since {locale.list(ahead.in_the_way)} {verb} down too, and in the way."
}
