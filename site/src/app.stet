// The page. Each screen is a view with an address, in one of the files that's imported here.
import calls { CallError }
import router
import site
import ./account_screen
import ./apartment_screen
import ./apartments_screen
import ./board_screen
import ./credits_screen
import ./equipment_forms
import ./equipment_screen
import ./failure_screen
import ./home_screen
import ./layout { Layout, Lobby }
import ./log_screen
import ./people_screen
import ./reset_screens
import ./settings_screen
import ./shell { Shell }
import ./sign_in { SignInForm }
import ../../src/account

const config = site.Config {}

// Sends each person to the screen that they use most.
view Start() at "/" in Shell {
  live me = await Server.account.me()

  task go {
    router.replace(if @me.is_crew { "/board" } else { "/home" })
  }
}

// This takes a screen's place if there's no such address, or if a query that the screen awaits is
// refused.
view ErrorPage(error: CallError) at else in Layout {
  // If a session has just ended, the layout is already offering a sign-in.
  if error.kind is :signed_out and not Server.session_ended {
    <Lobby><SignInForm/></Lobby>
  } else {
    <div class="refusal">
      <h1>{error.message}</h1>
      <a class="button" href="/">"Back to the start"</a>
    </div>
  }
}
