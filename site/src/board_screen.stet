// The crew's first screen: what's out, what to repair first, and where to report a failure.
import icons { Icon }
import ../../src/account
import ../../src/board { Board, Job, ShownPiece }
import ./failure_dialogs { RepairDialog, ReportDialog }
import ./job_card { JobCard }
import ./service_mark { ServiceIcon }
import ./setup_steps { SetupSteps }
import ./shell { Shell }
import ./tower_drawing { TowerDrawing }
import ./words

view BoardScreen() at "/board" in Shell {
  live me = await Server.account.me()
  live board = await Server.board.current()

  // The dialogs belong to the screen, so that someone else's report or repair can't close them.
  var reporting: Text? = none
  var repairing: Job? = none
  var pointed_at: Text? = none
  live in_use = @board.pieces.filter(piece => not piece.is_retired)
  live is_stuck = @board.lights.any(light => light.water is :out or light.heat is :out)
    and @board.jobs.all(job => job.restores.is_empty())
  live marked = @board.jobs.first_where(job => job.piece.id == @pointed_at)?.restores else []

  <title>"Right now"</title>
  <header>
    <hgroup>
      <h1>"Right now"</h1>
      <p>"{words.day_and_time(@board.now)} ({@board.time_zone.replace("_", " ")})"</p>
    </hgroup>
    if not @board.pieces.is_empty() {
      <button class="primary" on.click={@reporting = ""}>
        <Icon name={icons.triangle_alert}/>
        "Report a failure"
      </button>
    }
  </header>
  if @me.is_manager { <SetupSteps/> }
  if @in_use.is_empty() {
    if not @me.is_manager {
      <p class="empty">
        "The board will fill in once a manager has listed the apartments and equipment."
      </p>
    }
  } else {
    <Figures board={@board} piece_count={@in_use.size}/>
    <div class="board">
      <div class="stack">
        if @board.jobs.is_empty() { <AllRunning/> }
        if @is_stuck {
          <p class="alert warning" role="status">
            "No single repair would restore a home. Each card says what else is in the way."
          </p>
        }
        for i, job in @board.jobs key job.piece.id {
          <JobCard
            job={job}
            is_first={i == 0}
            on.repair={@repairing = job}
            on.pointerenter={@pointed_at = job.piece.id}
            on.pointerleave={@pointed_at = none}
            on.focusin={@pointed_at = job.piece.id}
            on.focusout={@pointed_at = none}
          />
        }
        <Pieces pieces={@in_use} on.choose={@reporting = value}/>
      </div>
      <TowerDrawing lights={@board.lights} marked={@marked}/>
    </div>
  }
  if @reporting is some(id) {
    <ReportDialog board={@board} first_choice={id} on.close={@reporting = none}/>
  }
  if @repairing is some(job) {
    <RepairDialog id={job.failure} name={job.piece.name} on.close={@repairing = none}/>
  }
}

view Figures(board: Board, piece_count: Int) {
  live lights = board.lights

  <dl class="stats">
    <div class="water">
      <dt>"Homes without water"</dt>
      <Count homes={@lights.count(light => light.water is :out)}/>
    </div>
    <div class="heat">
      <dt>"Homes without heat"</dt>
      <Count homes={@lights.count(light => light.heat is :out)}/>
    </div>
    <div>
      <dt>"Homes at risk, still supplied"</dt>
      <dd>"{@lights.count(light => tower_drawing.is_at_risk(light))}"</dd>
    </div>
    <div><dt>"Equipment down"</dt><dd>"{board.jobs.size} of {piece_count}"</dd></div>
  </dl>
}

view Count(homes: Int) { <dd class.alarming={homes > 0}>"{homes}"</dd> }

view AllRunning() {
  <div class="card all-running">
    <Icon name={icons.circle_check}/>
    <hgroup><h2>"Everything is running"</h2><p>"No home's clock is ticking."</p></hgroup>
  </div>
}

view Pieces(pieces: List<ShownPiece>, on.choose: Text) {
  <h2 class="pieces-title">"Equipment"</h2>
  <div class="pieces">
    for piece in pieces {
      <button class="plain" aria-label="Report {piece.name}" on.click={on.choose(piece.id)}>
        <ServiceIcon service={piece.service}/>
        <span>
          <strong>{piece.name}</strong>
          if piece.is_down {
            <small class="status danger">"Down"</small>
          } else if piece.is_stopped {
            <small class="status warning">"Stopped"</small>
          } else {
            <small class="status success">
              if piece.is_backup { "Standing by" } else { "Running" }
            </small>
          }
        </span>
      </button>
    }
  </div>
}
