// The office's view of all the families, and of each one.
import icons { Icon }
import messages { translate }
import extra/data_table
import ../../src/calendar { MonthOffset }
import ../../src/families { Listed }
import ../../src/home { Home }
import ./calendar_views { Legend, Months, NightStrip }
import ./diet_views { DietBadges }
import ./history_screen { Turns }
import ./layout { Heading, Shell }
import ./line_views { WaitBar }
import ./words { say }

view FamiliesScreen() at "/families" in Shell {
  live listed = await Server.families.list()

  <Heading
    title={translate("Families")}
    detail={translate(
      "Each student goes to the suitable family that has waited the most empty nights. A booked guest uses up a turn."
    )}
  >
    <a class="button" href="/people">{translate("Invite a family")}</a>
  </Heading>
  <FamilyTable listed={@listed}/>
  <Legend kinds={[:unavailable, :available, :offered, :guest]}/>
}

view FamilyTable(listed: List<Listed>) {
  live longest = listed.first()?.waiting_nights else 0
  live columns = [
    data_table.column("name", translate("Family")),
    data_table.column("position", translate("Place"), cell_class: "card-top"),
    data_table.column("waiting_nights", translate("Waiting")),
    data_table.column("next_weeks", translate("Next four weeks"), has_data: false),
    data_table.column("diets", translate("Food"), cell_class: "wrap", has_data: false),
    data_table.column("hosted_nights", translate("Hosted, past year")),
  ]
  live table = data_table.table(listed, family => family.id, @columns, default_sort: "position")

  <data_table.DataTable
    table={@table}
    label={translate("List of families")}
    empty={translate("Invite your first family to begin.")}
  >
    view cell(family, field) {
      match field {
        "name" => <a class="row-link" href="/families/{family.id}">{family.name}</a>
        "waiting_nights" => <WaitBar nights={family.waiting_nights} longest={@longest}/>
        "next_weeks" => <NightStrip days={family.next_weeks}/>
        "diets" => <DietBadges chosen={family.diets}/>
        "hosted_nights" => "{say(:nights(family.hosted_nights))}"
        else => "{@table.cell_text(family, field)}"
      }
    }
  </data_table.DataTable>
}

view FamilyScreen(
  id: Text,
  edit month: MonthOffset = 0,
  before: Text? = none,
) at "/families/{id}" in Shell {
  live profile = await Server.families.profile(id)
  live shown = await Server.families.months(id, @month)
  live turns = await Server.families.turns(id, before)

  <Heading title={@profile.name} detail={say(:waiting_nights(@profile.waiting_nights))}/>
  <div class="row facts">
    <span><Icon name={icons.cooking_pot}/><DietBadges chosen={@profile.home.diets}/></span>
    <ContactFacts home={@profile.home}/>
  </div>
  <Months calendar={@shown} offset={edit @month}/>
  <section>
    <h2>{translate("What this family has been told")}</h2>
    <Turns shown={@turns}/>
  </section>
}

pub view ContactFacts(home: Home) {
  if not home.phone.is_blank() { <span><Icon name={icons.phone}/>{home.phone}</span> }
  if not home.address.is_blank() { <span><Icon name={icons.map_pin}/>{home.address}</span> }
}
