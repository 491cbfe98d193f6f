// One waiting repair, and what it would do for the tower.
import icons { Icon }
import locale
import ../../src/board { Job }
import ./service_mark { ServiceIcon }
import ./words

pub view JobCard(job: Job, is_first: Bool, on.repair, ...article) {
  live piece = job.piece
  live is_best = is_first and not job.restores.is_empty()

  <article class="card job {service_mark.class_of(@piece.service)}" class.best={@is_best} ...>
    if @is_best {
      <p class="flag"><Icon name={icons.wrench}/>"Fix this first"</p>
    }
    <div class="job-title">
      <hgroup>
        <h2><ServiceIcon service={@piece.service}/>{@piece.name}</h2>
        if not @piece.place.is_blank() { <p>{@piece.place}</p> }
      </hgroup>
      <p class="down-for">
        <small class="muted">"Down for"</small><b>{words.length(job.minutes)}</b>
      </p>
    </div>
    <p class="effect">{effect(job)}</p>
    if not job.latest_note.is_empty() { <blockquote>{job.latest_note}</blockquote> }
    <div class="row">
      <small class="muted reporters">
        "Since {words.short_time(job.since)}. Reported by {locale.list(job.reporters)}."
      </small>
      <a
        class="button ghost small"
        href="/log/{@piece.id}/{job.failure.position}"
        aria-label="Details of {@piece.name}"
      >
        "Details"
      </a>
      <button class="small" aria-label="Mark {@piece.name} repaired" on.click={on.repair()}>
        <Icon name={icons.check}/>
        "Mark repaired"
      </button>
    </div>
  </article>
}

fn effect(job: Job) -> Text {
  service = job.piece.service?.name else "service"
  if job.restores.is_empty() {
    return "No home is without {service} because of it. Other equipment is carrying its {words.homes(job.carried)}."
  }

  restores = "Repairing it restores {service} to {words.homes(job.restores.size)} on {job.floors.lower_ascii()}"
  if job.still_without_other == 0 { return "{restores}." }
  other = if job.piece.service == :water { "heat" } else { "water" }
  "{restores}, though {job.still_without_other} would still have no {other}."
}
