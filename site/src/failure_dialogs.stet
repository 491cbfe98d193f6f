// The forms for reporting a failure and for marking one repaired.
import calls
import locale
import widgets/toasts
import ../../src/board { Board, Piece }
import ../../src/failures { FailureId }
import ./layout { Field, FormButtons, FormDialog }
import ./words

// `first_choice` is an equipment id, or "" if the person has yet to choose.
pub view ReportDialog(board: Board, first_choice: Text, on.close) {
  var chosen = first_choice

  <FormDialog title="Report a failure" on.close={on.close()}>
    <div class="stack">
      <label>
        "What has failed?"
        <select value={edit @chosen}>
          <option value="">"Choose the equipment"</option>
          for piece in board.pieces { <option value={piece.id}>{piece.name}</option> }
        </select>
      </label>
      if board.jobs.first_where(job => job.piece.id == @chosen) is some(job) {
        <p class="alert warning" role="status">
          "{locale.list(job.reporters)} reported this as down since {words.short_time(job.since)}. Your report will join that failure."
        </p>
      }
      if board.pieces.first_where(piece => piece.id == @chosen) is some(piece) {
        <ReportForm key={piece.id} piece={piece} on.close={on.close()}/>
      } else {
        <button type="button" class="end" on.click={on.close()}>"Cancel"</button>
      }
    </div>
  </FormDialog>
}

view ReportForm(piece: Piece, on.close) {
  live decision = calls.deciding_on(piece.ended_count)

  <form
    on.submit={
      match await Server.failures.report(piece.id, @decision.seen, form) {
        :opened => toasts.show("The failure of {piece.name} is logged.", kind: :success)
        :joined => toasts.show("{piece.name} was already down, so your report joined that failure.")
      }
      on.close()
    }
  >
    <div class="field-pair">
      <Field
        label="When it failed"
        hint="Leave this blank for just now."
        name="failed_at"
        type="datetime-local"
      />
      <Field
        label="When it was repaired"
        hint="Only if it's already running again."
        name="repaired_at"
        type="datetime-local"
      />
    </div>
    <label>"What did you find?" <textarea name="note" rows="2"></textarea></label>
    <FormButtons label="Report" on.cancel={on.close()}/>
  </form>
}

pub view RepairDialog(id: FailureId, name: Str, on.close) {
  <FormDialog title="{name} is repaired" on.close={on.close()}>
    <form
      on.submit={
        await Server.failures.repair(id, form)
        toasts.show("{name} is running again.", kind: :success)
        on.close()
      }
    >
      <Field
        label="When it was repaired"
        hint="Leave this blank for just now."
        name="repaired_at"
        type="datetime-local"
      />
      <label>"What did you do?" <textarea name="note" rows="2"></textarea></label>
      <FormButtons label="Log the repair" on.cancel={on.close()}/>
    </form>
  </FormDialog>
}
