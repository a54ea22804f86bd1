// The sentences that have values in them. Plain ones are written where they're shown.
import locale
import messages
import ../../share/nights { Night, Stay, date_of }

pub table Say            | text: Literal? {
  nights(count: Int)     | `{count, plural, one {# night} other {# nights}}`
  ask_remove(name: Text) | `Remove {name} from the list?`
}

pub Say is translated

pub fn short_date(night: Night) -> Text { locale.date(date_of(night), :month_and_day) }

pub fn stay_text(stay: Stay) -> Text {
  "{short_date(stay.arrival)} – {locale.date(date_of(stay.departure))} · {say(:nights(stay.length()))}"
}
