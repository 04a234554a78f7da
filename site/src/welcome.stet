// What a visitor sees: the sign-in form, beside a made-up panel that shows what the app does. Its
// prices aren't shown, since testers pass through here and would lean toward them.
import router
import ../../share/fairest { fairest_prices }
import ../../share/prices { Prices }
import ./chart { Sketch }
import ./chart_geometry { axis_for }
import ./sign_in { SignInForm }

const example: List<Prices> = [
  Prices { suspicious: 0.50, bargain: 1.50, expensive: 2.50, out_of_question: 3 },
  Prices { suspicious: 0.75, bargain: 2, expensive: 3.50, out_of_question: 5.50 },
  Prices { suspicious: 1, bargain: 2.50, expensive: 4, out_of_question: 6 },
  Prices { suspicious: 1.50, bargain: 3, expensive: 4.50, out_of_question: 6.50 },
  Prices { suspicious: 2, bargain: 3.50, expensive: 5, out_of_question: 7 },
  Prices { suspicious: 2.50, bargain: 4, expensive: 6, out_of_question: 8 },
  Prices { suspicious: 3, bargain: 5, expensive: 7, out_of_question: 9 },
  Prices { suspicious: 3.50, bargain: 6, expensive: 8, out_of_question: 9.50 },
]

pub view Welcome() {
  <main class="welcome">
    <hgroup>
      <h1>"What Feels Like Fair"</h1>
      <p>
        "A game's testers name four prices for each planned add-on, and the studio sees which prices the most people find reasonable."
      </p>
    </hgroup>
    <div class="door stack">
      if router.segments().first() == "join" {
        <p class="alert primary">
          "You've been invited to a panel. Sign in or create an account to take part."
        </p>
      }
      <SignInForm/>
    </div>
    <Sketch
      panel={example}
      fairest={fairest_prices(example)?.ranges else []}
      axis={axis_for(example, 0)}
    />
  </main>
}
