// One home's month: its figures, each outage behind them, and its other months. It covers only the
// home and the time that a `HomePass` is for.
import fields
import time { Date, YearMonth }
import zone { LocalTime }
import ./access { HomePass }
import ./clock { Condition, Outage }
import ./figures { Figures }
import ./money { Currency, Money }
import ./owed
import ./supply { Service }
import ./tower { Standing }

pub table Loss | title: Str {
  water        | "No water"
  heat         | "No heat"
  both         | "No water or heat"
}

// `to` is none for an outage that's still going on.
pub data Line { loss: Loss, from: LocalTime, to: LocalTime?, minutes: Int, rate: Money }

pub Line is fields.Fields

// Part of a day, in minutes from its start.
pub data Mark { loss: Loss, start: Int, minutes: Int }

// A day isn't counted if it's still to come, or is outside the tenancy.
pub data Day { date: Date, minutes: Int, is_counted: Bool, marks: List<Mark> }

pub data PastMonth { month: YearMonth, figures: Figures }

// `months` has every month in which something was lost, newest first, and `total` is their credit.
pub data Statement {
  month: YearMonth,
  first_month: YearMonth,
  last_month: YearMonth,
  standing: Standing,
  currency: Currency,
  figures: Figures,
  lines: List<Line>,
  days: List<Day>,
  months: List<PastMonth>,
  total: Money,
}

// Whether each of its figures and lines is that of the pass's home, for time inside the pass.
pub spec fn Statement.keeps_to(self, pass: HomePass) -> Bool {
  are_figures_for(@figures, pass, @month)
    and @lines == pass.outages(pass.calendar().month(@month)).map(outage => line_of(pass, outage))
    and (every past in @months { are_figures_for(past.figures, pass, past.month) })
    and @total.units == @months.sum(past => past.figures.credit.units)
}

spec fn are_figures_for(shown: Figures, pass: HomePass, month: YearMonth) -> Bool {
  period = pass.calendar().month(month).within(pass.span)
  owed.is_reading(shown.reading(), pass.saved(), pass.home_id, period)
}

// This gives the latest month, unless another that the pass covers is asked for.
pub fn Statement.new(pass: HomePass, asked: YearMonth?) -> Statement {
  claim result.keeps_to(pass)
  claim result.month
    == (if asked is some(month) and month <= result.last_month { month } else { result.last_month })

  local = pass.calendar()
  last_month = local.month_of(max(pass.span.start, pass.span.end - 1))
  earliest = min(last_month, local.month_of(pass.first_loss() else pass.span.end))
  month = min(asked else last_month, last_month)
  outages = pass.outages(local.month(month))
  months = past_months(pass, earliest.through(last_month).reversed())
  Statement {
    month,
    first_month: months.last()?.month else last_month,
    last_month,
    standing: pass.standing(month),
    currency: pass.currency,
    figures: pass.figures(month),
    lines: outages.map(outage => line_of(pass, outage)),
    days: month.first_day().through(month.last_day()).map(date => day_of(pass, date, outages)),
    total: figures.total_credit(months.map(it => it.figures)),
    months,
  }
}

fn past_months(pass: HomePass, months: [YearMonth]) -> List<PastMonth> {
  all = months.map(month => PastMonth { month, figures: pass.figures(month) })
  all.filter(it => it.figures.lost > 0)
}

fn line_of(pass: HomePass, outage: Outage) -> Line {
  // A line has no end only while the home still lacks just what the line says.
  claim if result.to is none {
    every service: Service {
      outage.condition.lacks(service)
        == owed.is_without(pass.saved(), pass.home_id, service, pass.calendar().now)
    }
  }

  local = pass.calendar()
  is_still_out = pass.is_current
    and outage.span.end == local.now
    and Service.all.all(it => outage.condition.lacks(it) == (pass.status_now(it) is some(:out)))
  Line {
    loss: loss_of(outage.condition),
    from: local.local(outage.span.start),
    to: if is_still_out { none } else { local.local(outage.span.end) },
    minutes: outage.span.minutes(),
    rate: Money.units(outage.condition.rate),
  }
}

fn day_of(pass: HomePass, date: Date, outages: [Outage]) -> Day {
  day = pass.calendar().days(date, date)
  marks = outages.map(outage => {
    part = outage.span.within(day)
    Mark { loss: loss_of(outage.condition), start: part.start - day.start, minutes: part.minutes() }
  })

  is_counted = day.within(pass.span).minutes() > 0
  Day { date, minutes: day.minutes(), is_counted, marks: marks.filter(mark => mark.minutes > 0) }
}

fn loss_of(condition: Condition) -> Loss {
  if not condition.lacks_heat { :water } else if condition.lacks_water { :both } else { :heat }
}
