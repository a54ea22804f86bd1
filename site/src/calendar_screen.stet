// Where a family marks the nights that its room is available.
import messages { translate }
import widgets/toasts
import ../../share/nights { date_of }
import ../../src/calendar { Day, MonthOffset }
import ./calendar_views { Months }
import ./layout { Field, Heading, Shell }

view CalendarScreen(edit month: MonthOffset = 0) at "/calendar" in Shell {
  live shown = await Server.calendar.mine(@month)

  action flip(day: Day) {
    queue if running

    date = date_of(day.night)
    await Server.calendar.set_nights(
      date,
      date,
      if day.kind is :available { :unavailable } else { :available },
    )
  }

  <Heading
    title={translate("Our dates")}
    detail={translate(
      "Tap a night to change it. Each available night that passes empty moves you up the line."
    )}
  />
  <Months calendar={@shown} offset={edit @month} is_editable={true} on.pick={flip(value)}/>
  <SeveralNightsForm/>
}

view SeveralNightsForm() {
  <form
    class="card"
    on.submit={
      await Server.calendar.set_nights(form)
      form.reset()
      toasts.show(translate("Saved."), kind: :success)
    }
  >
    <h2>{translate("Change many nights at once")}</h2>
    <div class="fields">
      <Field label={translate("First night")} name="first" type="date" required/>
      <Field label={translate("Last night")} name="last" type="date" required/>
      <label>
        {translate("The room is")}
        <select name="to">
          <option value="available">{translate("Available")}</option>
          <option value="unavailable">{translate("Not available")}</option>
        </select>
      </label>
    </div>
    <footer><button class="primary">{translate("Save these nights")}</button></footer>
  </form>
}
