// Tells a family why it was chosen or skipped for each student.
import messages { translate }
import ../../src/history { History, Reason, Turn }
import ../../src/offers { Status }
import ./layout { Heading, Shell }
import ./line_views { obstacles_text }
import ./offer_views { StatusBadge, school_time }
import ./words { say, stay_text }

view HistoryScreen(before: Text? = none) at "/history" in Shell {
  live shown = await Server.history.mine(before)

  <Heading
    title={translate("History")}
    detail={translate(
      "Every offer that the office has made, and why it did or didn't come to you."
    )}
  />
  <Turns shown={@shown} is_own/>
}

// The office reads these too, and has no home to link to.
pub view Turns(shown: History, is_own: Bool = false) {
  if shown.turns.is_empty() {
    <p class="empty">{translate("There are no offers to show.")}</p>
  }
  <ul class="list turns">
    for turn in shown.turns {
      match turn.kind.value {
        :in_line(in_line) => <TurnRow turn={turn} reason={in_line.reason} is_own={is_own}/>
        :taken_out => <TakenOutRow turn={turn}/>
        :asked(asked) => <RequestRow turn={turn} status={asked.request}/>
      }
    }
  </ul>
  if shown.next is some(next) { <a href="?before={next}">{translate("Older offers")}</a> }
}

view TurnRow(turn: Turn, reason: Reason, is_own: Bool) {
  <li>
    <div>
      <div class="row">
        <strong>{stay_text(turn.stay)}</strong>
        match reason.outcome {
          :chosen(status) | :chosen_over_booked(status) => <StatusBadge status={status}/>
          :skipped => <span class="badge warning">{translate("Skipped")}</span>
          _ if reason.is_turn_booked => <span class="badge">{translate("Turn booked")}</span>
          else => <span class="badge">{translate("Not your turn yet")}</span>
        }
      </div>
      if reason.is_turn_booked { <p>{say(:turn_was_booked(reason.waiting_nights))}</p> }
      <p>{explanation(reason)}</p>
      if reason.outcome is not :skipped and not reason.obstacles.is_empty() {
        <p>{say(:also_unsuitable(obstacles_text(reason.obstacles)))}</p>
      }
      if is_own and reason.obstacles.any(it => it is :cannot_cook(_)) {
        <div><a href="/home">{translate("Change your diets under “Our home”")}</a></div>
      }
      <small>
        {say(
          :offered_at(school_time(turn.made_at), reason.families_ahead + 1, reason.family_count)
        )}
      </small>
    </div>
  </li>
}

view RequestRow(turn: Turn, status: Status) {
  <li>
    <div>
      <div class="row">
        <strong>{stay_text(turn.stay)}</strong>
        <StatusBadge status={status}/>
      </div>
      <p>{say(:was_asked_longer(turn.stay.length()))}</p>
      <small>{say(:requested_on(school_time(turn.made_at)))}</small>
    </div>
  </li>
}

view TakenOutRow(turn: Turn) {
  <li>
    <div>
      <div class="row">
        <strong>{stay_text(turn.stay)}</strong>
        <span class="badge warning">{translate("Out of the line")}</span>
      </div>
      <p>{translate("The office had taken you out of the line when it made this offer.")}</p>
      <small>{say(:offered_on(school_time(turn.made_at)))}</small>
    </div>
  </li>
}

// A booked turn counts as 0 nights, so a sentence only compares real waits where no such turn
// decided it. A family whose own turn was booked has been told its real wait just above.
fn explanation(reason: Reason) -> Text {
  (nights, is_booked) = (reason.waiting_nights, reason.is_turn_booked)
  is_either_booked = is_booked or reason.is_winner_booked
  match reason.outcome {
    :chosen(_) | :chosen_over_booked(_) if is_booked =>
      translate("You were still chosen, since no suitable family stood ahead of you.")
    :chosen(_) => say(:was_chosen(nights))
    :chosen_over_booked(_) => say(:was_chosen_over_booked(nights))
    :skipped if is_booked => obstacles_text(reason.obstacles)
    :skipped => say(:was_skipped(obstacles_text(reason.obstacles), nights))
    :waited_less(theirs) if is_booked => say(:went_to(theirs))
    :waited_less(theirs) => say(:waited_less(theirs, nights))
    :tied_with_more_promised if is_either_booked => translate(
      "Another family also counted as having waited 0 nights, and it had fewer nights offered or booked."
    )
    :tied_with_more_promised => say(:tied_with_more_promised(nights))
    :tied_with_more_hosted if is_either_booked => translate(
      "Another family also counted as having waited 0 nights, and it had hosted fewer nights in the past year."
    )
    :tied_with_more_hosted => say(:tied_with_more_hosted(nights))
    :tied_but_joined_later if is_either_booked => translate(
      "Another family also counted as having waited 0 nights, and it joined the school first."
    )
    :tied_but_joined_later => say(:tied_but_joined_later(nights))
  }
}
