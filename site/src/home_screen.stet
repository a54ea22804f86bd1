// Where a family says what it can cook, and how the office can reach it.
import editing { Draft }
import messages { translate }
import widgets/toasts
import ../../src/home
import ./diet_views { DietChoices }
import ./layout { Field, Heading, Shell }

view HomeScreen() at "/home" in Shell {
  live saved = await Server.home.mine()
  var draft = Draft.of(@saved)

  <Heading
    title={translate("Our home")}
    detail={translate("You're only offered students whose diets you can cook for.")}
  />
  <form
    class="card short-form"
    edits={edit @draft}
    key={1}
    on.submit={
      await Server.home.update(form)
      toasts.show(translate("Saved."), kind: :success)
    }
  >
    <DietChoices
      legend={translate("Besides ordinary meals, we can cook")}
      chosen={edit @draft.diets}
    />
    <Field label={translate("Phone")} type="tel" autocomplete="tel" value={edit @draft.phone}/>
    <Field label={translate("Address")} autocomplete="street-address" value={edit @draft.address}/>
    <p class="muted">
      {translate(
        "Only the school's office sees your phone and address here. It sends them to the students that you accept."
      )}
    </p>
    <footer><button class="primary">{translate("Save")}</button></footer>
  </form>
}
