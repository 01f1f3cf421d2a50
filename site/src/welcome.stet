// What a visitor sees: what the game is, and the form to sign in or join.
import ./sign_in { SignInForm }

pub view Welcome() {
  <main>
    <div class="stack">
      <h1>"Keep Your Rights"</h1>
      <p class="lead">
        "A career game for illustrators. License your pictures by region, use and period, and then find out which later offers you've signed away."
      </p>
      <ol>
        <li><strong>"Meet the clients"</strong>" one at a time, never knowing who is next."</li>
        <li><strong>"Accept, decline or counter."</strong>" Most ask for more than they need."</li>
        <li><strong>"Live with it."</strong>" A signed deal can't be undone."</li>
      </ol>
    </div>
    <SignInForm/>
  </main>
}
