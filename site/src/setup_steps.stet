// What a manager still has to do before the clocks can run.
import icons { Icon }
import widgets/dialog
import ../../src/building
import ../../src/sample

pub view SetupSteps() {
  live answer = Server.building.progress()

  action load_sample() {
    skip if running

    detail = "Its equipment and failures can't be deleted, so only do this on a server that's for trying things out."
    if await dialog.confirm("Load a sample tower?", detail: detail, accept: "Load it") {
      await Server.sample.load()
    }
  }

  done = @answer else return

  if done.has_details and done.has_apartments and done.has_equipment and done.has_rate { return }
  <div class="card stack">
    <h2>"Set up your tower"</h2>
    <ol class="steps">
      <Step is_done={done.has_details}>
        <a href="/settings">"Name the building, and choose its time zone"</a>
      </Step>
      <Step is_done={done.has_rate}><a href="/settings">"Set the hourly rent credit"</a></Step>
      <Step is_done={done.has_apartments}><a href="/apartments">"List the apartments"</a></Step>
      <Step is_done={done.has_equipment}>
        <a href="/equipment">"List the pumps and boilers, with their backups"</a>
      </Step>
    </ol>
    if not (done.has_apartments or done.has_equipment or done.has_rate) {
      <p class="row muted">
        "Just looking?"
        <button class="small" on.click={load_sample()}>"Load a sample tower"</button>
      </p>
    }
  </div>
}

view Step(is_done: Bool, children: view()) {
  <li class.done={is_done}>
    <Icon name={if is_done { icons.circle_check } else { icons.circle }}/>
    children()
    if is_done { <span class="sr-only">"(done)"</span> }
  </li>
}
