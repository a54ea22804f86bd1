// The dialogs that add a student and edit one.
import editing { Draft }
import messages { translate }
import router
import widgets/dialog
import ../../src/students { Details, Entry }
import ./diet_views { DietChoices }
import ./layout { Field }

pub view NewStudent(on.close) {
  var draft = Draft<Details>.blank()

  <dialog.AlertDialog aria-label={translate("New student")} on.close={on.close()}>
    <form
      edits={edit @draft}
      key={1}
      on.submit={
        id = await Server.students.add(form)
        router.push("/students/{id}")
      }
    >
      <h2>{translate("New student")}</h2>
      <StudentFields student={edit @draft} on.close={on.close()}/>
    </form>
  </dialog.AlertDialog>
}

pub view StudentEditor(entry: Entry, on.close) {
  var draft = Draft.of(entry.details)

  <dialog.AlertDialog aria-label={translate("Edit student")} on.close={on.close()}>
    <form
      edits={edit @draft}
      key={entry.id}
      on.submit={
        await Server.students.update(entry.id, form)
        on.close()
      }
    >
      <hgroup>
        <h2>{translate("Edit student")}</h2>
        <p>
          {translate(
            "A change to the name or notes reaches all of this student's listings. The dates and diets belong to this listing alone."
          )}
        </p>
      </hgroup>
      <StudentFields student={edit @draft} on.close={on.close()}/>
    </form>
  </dialog.AlertDialog>
}

view StudentFields(edit student: Draft<Details>, on.close) {
  <Field label={translate("Name")} value={edit @student.name} required autocomplete="off"/>
  <div class="fields">
    <Field label={translate("Arrives on")} type="date" value={edit @student.arrival} required/>
    <Field label={translate("Leaves on")} type="date" value={edit @student.departure} required/>
  </div>
  <DietChoices legend={translate("Needs food that is")} chosen={edit @student.diets}/>
  <label>
    {translate("Notes for the family")} <textarea value={edit @student.notes}></textarea>
  </label>
  <footer>
    <button type="button" on.click={on.close()}>{translate("Cancel")}</button>
    <button class="primary">{translate("Save")}</button>
  </footer>
}
