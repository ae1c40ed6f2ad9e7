// The page. Each screen is a view with an address, in one of the files that's imported here.
import calls { CallError }
import router
import site
import ../../src/account
import ./layout { Layout, Shell }
import ./welcome { Welcome }
import ./account_screen
import ./catalog_screens
import ./desk_screen
import ./people_screen
import ./request_form
import ./request_screen
import ./requests_screen
import ./reset_screens
import ./workbench_screen

const config = site.Config {}

view Home() at "/" in Shell {
  live me = await Server.account.me()

  task go_to_start {
    router.replace(if @me.is_designer { "/desk" } else { "/requests" })
  }
}

// This takes a screen's place if there's no such address, or if a query that the screen awaits is
// refused.
view ErrorPage(error: CallError) at else in Layout {
  // If a session has just ended, the layout is already offering a sign-in.
  if error.kind is :signed_out and not Server.session_ended {
    <Welcome/>
  } else {
    <main class="flow narrow">
      <h1>{error.message}</h1>
      <a href="/">"Back to the start"</a>
    </main>
  }
}
