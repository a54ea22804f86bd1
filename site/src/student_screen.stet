// One listing of a student, as the office sees it.
import calls
import messages { translate }
import router
import widgets/dialog
import ../../share/nights { Stay }
import ../../src/placing { Placement }
import ../../src/students { Entry, Listed }
import ./diet_views { DietBadges }
import ./layout { Heading, Shell }
import ./line_views { Line, TieNote }
import ./placement_views { AskAgainButtons, EarlierOffers, NextStep }
import ./request_views { OpenRequest, PastRequests }
import ./student_forms { StudentEditor }
import ./students_screen { StageBadge }
import ./words { say, stay_text }

view StudentScreen(id: Text) at "/students/{id}" in Shell {
  live entry = await Server.students.one(id)
  live placement = await Server.placing.of_student(id)
  live linked = await Server.students.linked(id)
  live requests = await Server.placing.requests(id)
  live open_request = @requests.first_where(it => it.status is :open)
  live past_requests = @requests.filter(it => it.status is not :open)
  live details = @entry.details
  live stay = Stay {
    arrival: @details.arrival.day_number(),
    departure: @details.departure.day_number(),
  }

  var is_editing = false

  <Heading title={@details.name} detail={stay_text(@stay)}>
    <button on.click={@is_editing = true}>{translate("Edit")}</button>
    if @placement.step is not :made(_) { <RemoveButton entry={@entry}/> }
  </Heading>
  <div class="row">
    <DietBadges chosen={@details.diets}/>
    <p class="notes">{@details.notes}</p>
  </div>
  <NextStep placement={@placement} has_open_request={@open_request is not none}/>
  if @open_request is some(request) { <OpenRequest request={request} key={request.id}/> }
  if not @past_requests.is_empty() { <PastRequests past={@past_requests}/> }
  if not @linked.is_empty() { <OtherListings linked={@linked}/> }
  if not @placement.line.is_empty() { <LineSection listing_id={id} placement={@placement}/> }
  if not @placement.earlier.is_empty() { <EarlierOffers earlier={@placement.earlier}/> }
  if @is_editing {
    <StudentEditor entry={@entry} on.close={@is_editing = false}/>
  }
}

view OtherListings(linked: [Listed]) {
  <section>
    <h2>{translate("This student's other listings")}</h2>
    <ul class="list listings">
      for other in linked {
        arrival = other.arrival.day_number()
        <li>
          <div>
            <a href="/students/{other.id}">
              {stay_text(Stay { arrival, departure: arrival + other.nights })}
            </a>
            <small>{other.family}</small>
          </div>
          <StageBadge stage={other.stage}/>
        </li>
      }
    </ul>
  </section>
}

view LineSection(listing_id: Str, placement: Placement) {
  <section>
    if placement.step is :made(_) {
      <h2>{translate("The line when the offer was made")}</h2>
      <Line places={placement.line}/>
    } else {
      <h2>{translate("The line today")}</h2>
      <Line places={placement.line}/>
      <AskAgainButtons listing_id={listing_id} line={placement.line}/>
    }
    <TieNote/>
  </section>
}

view RemoveButton(entry: Entry) {
  live decision = calls.deciding_on(entry)

  <button
    class="ghost"
    on.click={
      question = say(:ask_remove(entry.details.name))
      if await dialog.confirm(question, accept: translate("Yes, remove"), is_destructive: true) {
        await Server.students.remove(@decision.seen)
        router.push("/students")
      }
    }
  >
    {translate("Remove")}
  </button>
}
