// What a visitor sees in place of any screen that needs an account.
import icons { Icon }
import ./sign_in { SignInForm }

pub view Welcome() {
  <hgroup>
    <span class="logo"><Icon name={icons.chevrons_up}/></span>
    <h1>"Next Up"</h1>
    <p>
      "Rank the classes that you'd like. We'll hold the best place there is, and move you up when a better one opens."
    </p>
  </hgroup>
  <SignInForm/>
}
