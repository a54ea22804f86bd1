// The page. Each screen is a view with an address, in one of the files that's imported here.
import calls { CallError }
import messages { translate }
import router
import site
import ../../src/account
import ./layout { Layout, PorchFrame, Shell }
import ./account_screen
import ./calendar_screen
import ./families_screens
import ./history_screen
import ./home_screen
import ./people_screen
import ./reset_screens
import ./sign_in { SignInForm }
import ./student_screen
import ./students_screen
import ./turn_screen

const config = site.Config {}

// The office and the families start on different screens.
view Start() at "/" in Shell {
  live is_staff = await Server.account.is_staff()

  task move_on {
    router.replace(if @is_staff { "/students" } else { "/turn" })
  }
}

// This takes a screen's place if there's no such address, or if a query that the screen awaits is
// refused.
view ErrorPage(error: CallError) at else in Layout {
  <PorchFrame>
    // If a session has just ended, the layout is already offering a sign-in.
    if error.kind is :signed_out and not Server.session_ended {
      <p class="muted">
        {translate(
          "Each student goes to the suitable family that has waited the most empty nights. A booked guest uses up a turn."
        )}
      </p>
      <SignInForm/>
    } else {
      <h1>{error.message}</h1>
      <a href="/">{translate("Back to the start")}</a>
    }
  </PorchFrame>
}
