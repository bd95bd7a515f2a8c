// What a visitor sees in place of any screen that needs an account.
import icons { Icon }
import ../../share/placing { Placing }
import ./ranker { Tags }
import ./sign_in { SignInForm }

pub view Welcome() {
  <main class="welcome">
    <div class="stack pitch">
      <Tags placing={Placing { first: 2, second: 4, third: 1, fourth: 3 }} class="large"/>
      <h1>"Young Stock Judges"</h1>
      <p>
        "Four animals, one right order. Study the pen, hand in your card, and find out how your eye compares with the judge's."
      </p>
      <a href="/practice">"Try a practice pen" <Icon name={icons.arrow_right}/></a>
    </div>
    <SignInForm/>
  </main>
}
