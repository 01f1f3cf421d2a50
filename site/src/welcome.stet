// What a visitor sees: what the game is, and the form to sign in.
import /share/pictures { Artwork }
import ./art { Art }
import ./sign_in { SignInForm }

pub view Welcome() {
  <main>
    <div class="stack">
      <div class="prints">
        <Art art={Artwork { title: "A fox", motif: :fox, colors: :dusk }}/>
        <Art art={Artwork { title: "A whale", motif: :whale, colors: :sea }}/>
        <Art art={Artwork { title: "Tulips", motif: :tulips, colors: :meadow }}/>
      </div>
      <h1>"Keep Your Rights"</h1>
      <p class="lead">
        "A career game for illustrators. License your pictures by region, use and period, and then find out which later offers you've signed away."
      </p>
      <ol>
        <li><strong>"Meet the clients"</strong>" one at a time, never knowing who is next."</li>
        <li><strong>"Accept, decline or counter."</strong>" Most ask for more than they need."</li>
        <li><strong>"Live with it."</strong>" A signed deal can't be undone."</li>
      </ol>
    </div>
    <SignInForm/>
  </main>
}
