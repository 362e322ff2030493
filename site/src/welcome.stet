// What a visitor sees.
import icons { Icon }
import ./sign_in { SignInForm }

pub view Welcome() {
  <main>
    <div class="stack">
      <Icon name={icons.lightbulb} class="bulb"/>
      <p class="name">"Just One Small Hint"</p>
      <p class="statement muted">
        "Stuck on the lunchroom puzzle? Say how far you've got, and get the gentlest nudge that helps. The rest is still yours to find."
      </p>
    </div>
    <SignInForm/>
  </main>
}
