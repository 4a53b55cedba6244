// The timetable's weeks. There may be more than fit, so there are arrows too.
import icons { Icon }
import locale
import time
import widgets/tabs

const weeks_shown = 4

pub view WeekTabs(
  mondays: List<time.Date>,
  selected: time.Date,
  on.select: time.Date,
  children: view(),
) {
  live first = (mondays.find(selected) else 0) / weeks_shown * weeks_shown
  live shown: List<time.Date> = mondays[@first..min(@first + weeks_shown, mondays.size)]
  live earlier = copy mondays.last_where(day => day < selected)
  live later = copy mondays.first_where(day => day > selected)

  <div class="weeks">
    <tabs.Tabs
      id="weeks"
      aria-label="Weeks"
      items={@shown}
      selected={selected}
      on.select={on.select(value)}
    >
      view label(day) {
        <span><span class="wide-only">"Week of "</span>{locale.date(day, :month_and_day)}</span>
      }
    </tabs.Tabs>
    <button
      class="ghost icon"
      aria-label="Previous week"
      disabled={@earlier is none}
      on.click={on.select(@earlier else selected)}
    >
      <Icon name={icons.chevron_left}/>
    </button>
    <button
      class="ghost icon"
      aria-label="Next week"
      disabled={@later is none}
      on.click={on.select(@later else selected)}
    >
      <Icon name={icons.chevron_right}/>
    </button>
  </div>
  <tabs.Panel id="weeks">children()</tabs.Panel>
}
