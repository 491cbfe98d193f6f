// A month at a glance. Each day is a column that runs down from midnight to midnight.
import locale
import ../../src/statement { Day, Loss, Mark }
import ./words

pub view MonthChart(days: List<Day>) {
  <figure>
    <div
      class="chart"
      role="img"
      aria-label="When service was lost. The same times are listed below."
    >
      <div class="hours">
        <span>"12 AM"</span><span>"6 AM"</span><span>"12 PM"</span><span>"6 PM"</span>
      </div>
      for day in days key day.date.day {
        <div class="day" class.uncounted={not day.is_counted}>
          <div class="track">
            for mark in day.marks key mark.start { <Bar day={day} mark={mark}/> }
          </div>
          <small class.minor={day.date.day % 7 != 1}>"{day.date.day}"</small>
        </div>
      }
    </div>
    <figcaption>
      for loss in Loss.all { <LossLabel loss={loss}/> }
    </figcaption>
  </figure>
}

view Bar(day: Day, mark: Mark) {
  live top = 100.0 * F64(mark.start) / F64(day.minutes)
  live height = 100.0 * F64(mark.minutes) / F64(day.minutes)

  <i
    class="bar {mark.loss.name}"
    style.top="{@top}%"
    style.height="{@height}%"
    data-tip="{locale.date(day.date, :month_and_day)}: {mark.loss.title}, {words.length(mark.minutes)}"
  ></i>
}

pub view LossLabel(loss: Loss) {
  <span class="service-label"><i class="swatch {loss.name}"></i>{loss.title}</span>
}
