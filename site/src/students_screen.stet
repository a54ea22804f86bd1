// The office's list of students.
import icons { Icon }
import messages { translate }
import extra/data_table
import widgets/tabs
import ../../src/students { Listed }
import ./diet_views { DietBadges }
import ./layout { Heading, Shell }
import ./student_forms { NewStudent }

view StudentsScreen(edit past: Bool = false) at "/students" in Shell {
  live listed = await Server.students.list(@past)
  var is_adding = false

  <Heading
    title={translate("Students")}
    detail={translate("Open a student to see whose turn it is, and to make the offer.")}
  >
    <button class="primary" on.click={@is_adding = true}>
      <Icon name={icons.plus}/>
      {translate("Add a student")}
    </button>
  </Heading>
  <tabs.Tabs
    id="period"
    aria-label={translate("Period")}
    items={[false, true]}
    selected={@past}
    on.select={@past = value}
  >
    view label(is_past) {
      if is_past { {translate("Past")} } else { {translate("Here or coming")} }
    }
  </tabs.Tabs>
  <tabs.Panel id="period" class="stack">
    <StudentTable listed={@listed} order={if @past { "-arrival" } else { "arrival" }}/>
  </tabs.Panel>
  if @is_adding { <NewStudent on.close={@is_adding = false}/> }
}

view StudentTable(listed: List<Listed>, order: Str) {
  live columns = [
    data_table.column("name", translate("Student")),
    data_table.column("arrival", translate("Arrives")),
    data_table.column("nights", translate("Nights")),
    data_table.column("diets", translate("Food"), cell_class: "wrap", has_data: false),
  ]
  live table = data_table.table(listed, student => student.id, @columns, default_sort: order)

  <data_table.DataTable
    table={@table}
    label={translate("List of students")}
    empty={translate("There are no students here yet.")}
  >
    view cell(student, field) {
      match field {
        "name" => <a class="row-link" href="/students/{student.id}">{student.name}</a>
        "diets" => <DietBadges chosen={student.diets}/>
        else => "{@table.cell_text(student, field)}"
      }
    }
  </data_table.DataTable>
}
