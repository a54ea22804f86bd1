// Draws the line of families, and says why one doesn't suit a student.
import messages { translate }
import ../../src/line { Obstacle }
import ../../src/placing { NamedPlace }
import ./diet_views { diets_text }
import ./words { say }

fn obstacle_text(obstacle: Obstacle) -> Text {
  match obstacle {
    :cannot_cook(diets) => say(:cannot_cook(diets_text(diets)))
    :unavailable => translate("The room isn't available on all of those nights.")
    :taken => translate("Another student has the room on some of those nights.")
    :declined => translate("This offer was already declined.")
    :missed => translate("This offer already expired unanswered.")
    :moved_out => translate("This student is moving out of this home.")
  }
}

pub fn obstacles_text(obstacles: [Obstacle]) -> Text { obstacles.map(obstacle_text).join(" ") }

pub view WaitBar(nights: Int, longest: Int) {
  <span class="wait">
    <span class="track">
      <span class="bar" style.width="{100 * nights / max(longest, 1)}%"></span>
    </span>
    <span class="count">{say(:nights(nights))}</span>
  </span>
}

pub view Line(places: [NamedPlace]) {
  live longest = places.map(place => place.waiting_nights).max() else 0
  live chosen = places.find_where(place => place.obstacles.is_empty())

  <ol class="line">
    for i, place in places {
      <li class.chosen={@chosen == i} class.unsuitable={not place.obstacles.is_empty()}>
        <span class="position">"{i + 1}"</span>
        <div>
          <a href="/families/{place.family_id}"><strong>{place.name}</strong></a>
          <small>
            if @chosen == i {
              "{translate("The first suitable family.")}"
            } else if place.obstacles.is_empty() {
              "{translate("Suitable.")}"
            } else {
              "{obstacles_text(place.obstacles)}"
            }
          </small>
          if place.is_turn_booked {
            <small>
              {translate("Turn booked, so its wait counts as 0 nights for this student.")}
            </small>
          }
        </div>
        <WaitBar nights={place.waiting_nights} longest={@longest}/>
      </li>
    }
  </ol>
}

// The line as a family sees it. `own` is that family's position.
pub view NamelessLine(waits: [Int], own: Int) {
  <ol class="line nameless">
    for i, nights in waits key i {
      <li class.chosen={i == own}>
        <span class="position">"{i + 1}"</span>
        if i == own {
          <strong class="who">{translate("You")}</strong>
        } else {
          <span class="who muted">{translate("Another family")}</span>
        }
        <WaitBar nights={nights} longest={waits[0]}/>
      </li>
    }
  </ol>
}

pub view TieNote() {
  <p class="muted">
    <small>
      {translate(
        "A tie goes to the family with fewer nights already offered or booked, then to the one that hosted fewer in the past year, and then to the one that joined first."
      )}
    </small>
  </p>
}
