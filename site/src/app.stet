// The page. Each screen is a view with an address. To add one, write it in a file of its own and
// import that file here.
import calls { CallError }
import site
import ./layout { Layout }
import ./account_screen
import ./home_screen
import ./join_link
import ./panel_screen
import ./people_screen
import ./reset_screens
import ./results_screen
import ./study_screen
import ./welcome { Welcome }

// The page's settings, which an ordinary app leaves as they are.
const config = site.Config {}

// This takes a screen's place if there's no such address, or if a query that the screen awaits is
// refused.
view ErrorPage(error: CallError) at else in Layout {
  // A study that's refused now may open later, and StudyLayout isn't drawn until then.
  task live {
    run while error.kind is :not_found

    await Server.follow_changes()
  }

  // If a session has just ended, the layout is already offering a sign-in.
  if error.kind is :signed_out and not Server.session_ended {
    <Welcome/>
  } else {
    <main class="flow narrow">
      <h1>{error.message}</h1>
      <a href="/">"Go to your studies"</a>
    </main>
  }
}
