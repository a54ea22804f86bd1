// Draws a room's nights.
import icons { Icon }
import locale
import messages { translate }
import ../../share/nights { Night, date_of }
import ../../src/calendar { Calendar, Day, Month, MonthOffset, NightKind }
import ./words { say, short_date }

fn kind_name(kind: NightKind) -> Text {
  match kind {
    :unavailable => translate("Not available")
    :available => translate("Available")
    :offered => translate("Offered")
    :guest => translate("Guest")
    :waited => translate("Waiting night")
    :spent => translate("Empty, before the last guest")
  }
}

fn day_label(day: Day) -> Text { "{short_date(day.night)}: {kind_name(day.kind)}" }

pub view Months(
  calendar: Calendar,
  edit offset: MonthOffset,
  is_editable: Bool = false,
  on.pick: Day,
) {
  <div class="card stack">
    <div class="row">
      <MonthStep
        to={MonthOffset.of(@offset - 1)}
        aria-label={translate("Earlier months")}
        on.step={@offset = value}
      >
        <Icon name={icons.chevron_left}/>
      </MonthStep>
      <MonthStep
        to={MonthOffset.of(@offset + 1)}
        aria-label={translate("Later months")}
        on.step={@offset = value}
      >
        <Icon name={icons.chevron_right}/>
      </MonthStep>
      if @offset != 0 {
        <button class="ghost" on.click={@offset = 0}>{translate("Today")}</button>
      }
    </div>
    <div class="months">
      for month in calendar.months {
        <MonthGrid
          month={month}
          tonight={calendar.tonight}
          is_editable={is_editable}
          on.pick={on.pick(value)}
        />
      }
    </div>
    <Legend kinds={NightKind.all}/>
  </div>
}

view MonthStep(to: MonthOffset?, children: view(), on.step: MonthOffset, ...button) {
  <button
    class="icon"
    disabled={to is none}
    on.click={if to is some(offset) { on.step(offset) }}
    ...
  >
    children()
  </button>
}

view MonthGrid(month: Month, tonight: Night, is_editable: Bool, on.pick: Day) {
  <div class="month">
    <h2>{locale.date(date_of(month.first), :month_and_year)}</h2>
    for weekday in 1..=7 {
      <small aria-hidden="true">{locale.weekday_name(weekday, short: true)}</small>
    }
    for _blank in 1..date_of(month.first).weekday() { <span></span> }
    for day in month.days {
      <button
        class="plain night night-{day.kind.name}"
        aria-label={day_label(day)}
        aria-current={if day.night == tonight { "date" }}
        disabled={not (is_editable and day.may_change)}
        on.click={on.pick(day)}
      >
        "{date_of(day.night).day}"
        <KindIcon kind={day.kind}/>
      </button>
    }
  </div>
}

// A few weeks of nights, small enough for a table's row.
pub view NightStrip(days: [Day]) {
  live free = days.count(day => day.kind is :available)

  <span class="strip" role="img" aria-label={say(:free_nights(@free, days.size))}>
    for day in days {
      <span class="night night-{day.kind.name}" title={day_label(day)}></span>
    }
  </span>
}

// Each kind has a shape as well as a color.
view KindIcon(kind: NightKind) {
  match kind {
    :available => <Icon name={icons.check}/>
    :offered => <Icon name={icons.mail}/>
    :guest => <Icon name={icons.bed}/>
    :waited | :spent => <Icon name={icons.moon}/>
    :unavailable => {}
  }
}

pub view Legend(kinds: [NightKind]) {
  <ul class="legend">
    for kind in kinds {
      <li><span class="night night-{kind.name}"><KindIcon kind={kind}/></span>{kind_name(kind)}</li>
    }
  </ul>
}
