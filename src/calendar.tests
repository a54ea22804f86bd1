import test_tabs { css }
import server/scenarios { TestClient, move_clock }
import ./helpers/accounts { joined }
import ./helpers/days { calendar_date, days_after, march }
import ./helpers/family_steps { days_that_are, mark }
import ./main { play }

with scenarios

test "a family opens a run of nights, and then taps to change single ones" with test_tabs {
  play(() => {
    ana = joined("ana")
    tab = ana.open_tab("/calendar")
    tab.type("First night", "2027-03-05")
    tab.type("Last night", "2027-03-08")
    tab.click("Save these nights")
    tab.click("Mar 6: Available")
    tab.click("Mar 31: Not available")
    expect days_that_are(ana, :available) == [5, 7, 8, 31]
    expect tab.texts(css("button.night-available")) == ["5", "7", "8", "31"]
  })
}

test "each month starts under its own weekday" with test_tabs {
  play(() => {
    tab = joined("ana").open_tab("/calendar")
    expect tab.texts(css(".month h2")) == ["March 2027", "April 2027"]

    // March starts on a Monday, and April on a Thursday.
    expect tab.count(css(".month > span")) == 3
    tab.click("Earlier months")
    expect tab.texts(css(".month h2")) == ["February 2027", "March 2027"]
    expect tab.count(css(".month button")) == 28 + 31
    expect tab.is_disabled("Feb 28: Not available") and not tab.is_disabled("Mar 1: Not available")
  })
}

test "tonight can be changed until midnight in Guatemala, and then counts as waited" {
  play(() => {
    ana = joined("ana")
    move_clock(20h)
    mark(ana, march(1), march(2), :available)
    expect days_that_are(ana, :waited).is_empty()
    move_clock(1h)
    expect mark(ana, march(1), march(2), each(:available, :unavailable)) fails e
      and e.message == "That date has already passed."
    expect days_that_are(ana, :waited) == [1] and days_that_are(ana, :available) == [2]
  })
}

test "dates that are backward or too far off are refused" {
  play(() => {
    ana = joined("ana")
    expect mark(ana, march(5), march(4), :available) fails e
      and e.message == "The last night can't be before the first."
    mark(ana, march(1), days_after(march(1), 366), :available)
    for last in [days_after(march(1), 367), calendar_date(9999, 12, 31)] {
      expect mark(ana, march(1), last, :available) fails e
        and e.message == "Choose a date within a year from today."
    }
  })
}
