import icons { Icon }
import time { YearMonth }
import ./words

// Steps from month to month, as far as `last`.
pub view MonthPicker(
  month: YearMonth,
  first: YearMonth? = none,
  last: YearMonth,
  on.change: YearMonth,
) {
  <div class="month-picker">
    <button
      class="icon"
      aria-label="Earlier month"
      disabled={first is some(earliest) and month <= earliest}
      on.click={on.change(month.plus_months(-1) else month)}
    >
      <Icon name={icons.chevron_left}/>
    </button>
    <b aria-live="polite">{words.month(month)}</b>
    <button
      class="icon"
      aria-label="Later month"
      disabled={month >= last}
      on.click={on.change(month.plus_months(1) else month)}
    >
      <Icon name={icons.chevron_right}/>
    </button>
  </div>
}
