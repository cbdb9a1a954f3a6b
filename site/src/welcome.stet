// What a visitor sees in place of any screen that needs an account.
import ./how_it_works { HowItWorks }
import ./sign_in { SignInForm }

pub view Welcome() {
  <div class="with-aside welcome">
    <SignInForm/>
    <div class="scoreboard dark">
      <h1>"Sealed bids. Straight answers."</h1>
      <HowItWorks/>
    </div>
  </div>
}
