// What a notice says. Each mail is in Spanish and English, and leaves out who the student is.
import zone
import ../../share/nights { date_of, on_school_clock }
import ../notices { News }
import ../offers { Offer }

pub table offer_subject(news: News) -> Str {
  :offered   => "Tienen una oferta / You have an offer"
  :more_time => "Tienen más tiempo para responder / You have more time to answer"
  :withdrawn => "Oferta retirada / Offer withdrawn"
  :shortened => "Estadía acortada / Stay shortened"
  :canceled  => "Estadía cancelada / Stay canceled"
  :accepted  => "Oferta aceptada / Offer accepted"
  :declined  => "Oferta rechazada / Offer declined"
  :expired   => "Oferta vencida / Offer expired"
}

// A request is never shortened or canceled, since it's over once it has been accepted.
pub table request_subject(news: News) -> Str {
  :offered                              => "Solicitud para quedarse más tiempo / Request to stay longer"
  :more_time                            => "Solicitud para quedarse más tiempo: tienen más tiempo para responder / Request to stay longer: you have more time to answer"
  :withdrawn or :shortened or :canceled => "Solicitud para quedarse más tiempo retirada / Request to stay longer withdrawn"
  :accepted                             => "Solicitud para quedarse más tiempo aceptada / Request to stay longer accepted"
  :declined                             => "Solicitud para quedarse más tiempo rechazada / Request to stay longer declined"
  :expired                              => "Solicitud para quedarse más tiempo vencida / Request to stay longer expired"
}

pub fn subject_of(offer: Offer, news: News) -> Text {
  if offer.is_request() { request_subject(news) } else { offer_subject(news) }
}

pub fn text_of(offer: Offer, news: News, family_name: Str, site_url: Href) -> Text {
  stay = offer.needs.stay
  var text = "{subject_of(offer, news)}\n\n{family_name}\n"
  if offer.is_request() {
    text += "Salida original / Original day of leaving: {date_of(stay.arrival)}\n"
    text += "Salida solicitada / Day of leaving asked for: {date_of(stay.departure)}\n"
    text += "Noches extra / Extra nights: {stay.length()}\n"
  } else {
    text += "Llegada / Arrives: {date_of(stay.arrival)}\nSalida / Leaves: {date_of(stay.departure)}\n"
  }

  if news is :offered | :more_time {
    deadline = zone.format("%Y-%m-%d %H:%M", on_school_clock(offer.expires_at))
    text += "Responder antes de / Answer by: {deadline} (Guatemala)\n"
  }

  link: Href = if news.is_for_family {
    "{site_url}/turn"
  } else {
    "{site_url}/students/{offer.listing_id}"
  }

  "{text}\n{link}\n"
}
