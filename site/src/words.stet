// Wording that several screens share.
import locale
import ../../share/nights { Night, date_of }

pub fn short_date(night: Night) -> Text { locale.date(date_of(night), :month_and_day) }
