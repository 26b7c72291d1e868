// What a visitor sees: what the app is for, and the form to sign in.
import icons { Icon }
import ./how_it_works { HowItWorks }
import ./sign_in { SignInForm }

pub view Welcome() {
  <main class="welcome">
    <div class="stack pitch">
      <Icon name={icons.truck}/>
      <h1>"When three owners agree"</h1>
      <p>"Report a broker without having to stand alone."</p>
      <HowItWorks/>
    </div>
    <SignInForm/>
  </main>
}
