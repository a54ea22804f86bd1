// The office's list of students.
import icons { Icon }
import locale
import messages { translate }
import extra/data_table
import widgets/tabs
import ../../src/students { Listed, Stage }
import ./diet_views { DietBadges }
import ./layout { Heading, Shell }
import ./student_forms { NewStudent }

view StudentsScreen(edit past: Bool = false) at "/students" in Shell {
  live listed = await Server.students.list(@past)
  var is_adding = false

  <Heading
    title={translate("Students")}
    detail={translate("Open a student to see whose turn it is, and to make the offer.")}
  >
    <button class="primary" on.click={@is_adding = true}>
      <Icon name={icons.plus}/>
      {translate("Add a student")}
    </button>
  </Heading>
  <tabs.Tabs
    id="period"
    aria-label={translate("Period")}
    items={[false, true]}
    selected={@past}
    on.select={@past = value}
  >
    view label(is_past) {
      if is_past { {translate("Past")} } else { {translate("Here or coming")} }
    }
  </tabs.Tabs>
  <tabs.Panel id="period" class="stack">
    if not @past { <Totals listed={@listed}/> }
    <StudentTable listed={@listed} order={if @past { "-arrival" } else { "arrival" }}/>
  </tabs.Panel>
  if @is_adding { <NewStudent on.close={@is_adding = false}/> }
}

view Totals(listed: [Listed]) {
  <dl class="stats">
    for stage in Stage.all if stage is not :left {
      <div>
        <dt>{stage_name(stage)}</dt><dd>"{listed.count(student => student.stage == stage)}"</dd>
      </div>
    }
  </dl>
}

fn stage_name(stage: Stage) -> Text {
  match stage {
    :unplaced => translate("No family yet")
    :offered => translate("Waiting for an answer")
    :booked => translate("Booked")
    :staying => translate("Staying")
    :left => translate("Has left")
  }
}

pub view StageBadge(stage: Stage) {
  <span
    class="badge"
    class.warning={stage is :unplaced}
    class.primary={stage is :offered}
    class.success={stage is :booked | :staying}
  >
    {stage_name(stage)}
  </span>
}

view StudentTable(listed: List<Listed>, order: Str) {
  live columns = [
    data_table.column("name", translate("Student")),
    data_table.column("stage", translate("Status"), cell_class: "card-top", searchable: false),
    data_table.column("arrival", translate("Arrives")),
    data_table.column("nights", translate("Nights")),
    data_table.column("diets", translate("Food"), cell_class: "wrap", has_data: false),
    data_table.column("family", translate("Family")),
  ]
  live table = data_table.table(listed, student => student.id, @columns, default_sort: order)

  <data_table.DataTable
    table={@table}
    label={translate("List of students")}
    empty={translate("There are no students here yet.")}
  >
    view cell(student, field) {
      match field {
        "name" => <a class="row-link" href="/students/{student.id}">{student.name}</a>
        "arrival" => "{locale.date(student.arrival)}"
        "stage" => <span class="badges">
          <StageBadge stage={student.stage}/>
          if student.has_open_request {
            <span class="badge primary">{translate("Request to stay longer")}</span>
          }
        </span>
        "diets" => <DietBadges chosen={student.diets}/>
        else => "{@table.cell_text(student, field)}"
      }
    }
  </data_table.DataTable>
}
