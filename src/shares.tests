// How the students are shared out over many weeks, among families that are all alike.
import test_tabs { css }
import server/scenarios { move_clock }
import ./helpers/accounts { invited, signed_in }
import ./helpers/days { april, days_after, end_of_year, march, may }
import ./helpers/family_steps { accept_offer, mark }
import ./helpers/office_steps { book, enroll, offer, proposal }
import ./helpers/schools { Trio, open_trio, open_visit }
import ./hosting
import ./main { play }

with scenarios

// `together` students arrive every `days_apart` days, and are placed `notice` days before that.
data Arrivals { times: Int, together: Int, days_apart: Int, nights: Int, notice: Int = 0 }

// Returns the family that hosted each student, numbered from 0 in the order that they joined.
fn hosts_for(family_count: Int, arrivals: Arrivals) -> List<Int> {
  ids = List.filled_by(family_count, number => {
    (family, id) = invited("family{number}")
    mark(family, march(1), end_of_year(), :available)
    id
  })

  var hosts = List<Int>()
  for time in 0..arrivals.times {
    office = signed_in("admin")
    arrival = days_after(march(1), time * arrivals.days_apart + arrivals.notice)
    for _ in 0..arrivals.together {
      student = enroll(office, "Maya", arrival, days_after(arrival, arrivals.nights))
      proposed = proposal(office, student) else panic("there are rooms to spare")
      host = ids.find(proposed.family_id) else never
      _ = offer(office, student)
      accept_offer(signed_in("family{host}"))
      hosts.push(host)
    }

    move_clock(24h * arrivals.days_apart)
  }

  hosts
}

test "over a year, equal families take strict turns, and get equal shares" {
  set_time_limit(5m)
  play(() => {
    hosts = hosts_for(20, Arrivals { times: 120, together: 1, days_apart: 3, nights: 7 })
    expect hosts == List.filled_by(120, student => student % 20)
  })
}

test "if guests always leave on the same day, the family that joined first gets no more of them" {
  play(() => {
    hosts = hosts_for(3, Arrivals { times: 12, together: 2, days_apart: 7, nights: 6 })
    expect [0, 1, 2].map(family => hosts.count(it => it == family)) == [8, 8, 8]
  })
}

test "however many students come each week, no family gets two more than an equal one" {
  set_time_limit(5m)
  family_count = each(2..=5)
  (together, nights) = (each(1..family_count), each(3, 7))
  play(() => {
    hosts = hosts_for(family_count, Arrivals { times: 9, together, days_apart: 7, nights })
    shares = List.filled_by(family_count, family => hosts.count(it => it == family)).sorted()
    expect shares[family_count - 1] - shares[0] <= 1
  })
}

test "equal families still take strict turns if each student is booked weeks ahead" {
  set_time_limit(2m)
  notice = each(14, 28, 56)
  play(() => {
    hosts = hosts_for(6, Arrivals { times: 30, together: 1, days_apart: 7, nights: 6, notice })
    expect hosts == List.filled_by(30, student => student % 6)
  })
}

test "twelve students for twelve weeks, all placed on one day, are shared out equally" {
  play(() => {
    Trio { office, ana, bea, cruz, .. } = open_trio()
    families = [ana, bea, cruz]
    for week in 0..12 {
      book(office, families[week % 3], days_after(may(2), 7 * week))
    }

    expect families.map(it => it.send(Server.hosting.my_guests()).booked.size) == [4, 4, 4]
  })
}

type Week = Int where 0 <= it <= 40

test "in whatever order students are placed, nobody gets a third while another family has none" (
  weeks: [Week; 3],
) {
  play(() => {
    Trio { office, ana, bea, cruz, .. } = open_trio()
    for week in weeks {
      arrival = days_after(april(1), 7 * week)
      _ = offer(office, enroll(office, "Tom", arrival, days_after(arrival, 7)))
    }

    expect [ana, bea, cruz].all(it => it.send(Server.hosting.my_guests()).offered.size < 3)
  })
}

test "six students who are offered from the last to arrive to the first are shared out equally"
    with test_tabs {
  play(() => {
    (Trio { office, ana, bea, cruz, .. }, _) = open_visit()
    for place, family in [copy bea, copy bea, copy cruz, copy cruz, copy ana, copy ana] {
      arrival = days_after(april(12), 35 * (5 - place))
      student = enroll(office, "Tom", arrival, days_after(arrival, 28))
      _ = offer(office, student)
      expect family.send(Server.hosting.my_guests()).offered.size == 1
      accept_offer(family)
    }

    third = bea.open_tab("/history").texts(css(".turns li:nth-child(4) :is(strong, .badge, p)"))
    expect third == [
      "Jul 26 – Aug 23, 2027 · 28 nights",
      "Turn booked",
      "Your turn was booked by another offer, so you counted as having waited 0 nights. You kept your 25 waiting nights.",
      "It went to a family with 15 waiting nights.",
    ]
  })
}
