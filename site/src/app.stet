// The page. Each screen is a view with an address, in one of the files that's imported here.
import calls { CallError }
import router
import site
import ./layout { Layout }
import ./account_screen
import ./desk_screen
import ./files_screen
import ./past_screen
import ./people_screen
import ./record_screen
import ./register_screen
import ./reset_screens
import ./shell { Shell }
import ./sign_in { SignInForm }
import ./story_screen
import ./turn_screen
import ../../src/account

const config = site.Config {}

// Each role starts at a screen of its own.
view Home() at "/" in Shell {
  live me = await Server.account.me()

  task live {
    match @me.role {
      :supervisor => router.replace("/turn")
      :clerk => router.replace("/register")
      :officer => router.replace("/desk")
    }
  }
}

// This takes a screen's place if there's no such address, or if a query that the screen awaits is
// refused. It's drawn inside the shell if they're signed in, and by itself if not.
view ErrorPage(error: CallError) at else in Layout {
  <div class="stack refusal">
    // If a session has just ended, the layout is already offering a sign-in.
    if error.kind is :signed_out and not Server.session_ended {
      <SignInForm/>
    } else {
      <h1>{error.message}</h1>
      <a href="/">"Go to your own screen"</a>
    }
  </div>
}
