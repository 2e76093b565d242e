// What a visitor sees: the idea in a sentence and a picture, beside the form to sign in.
import icons { Icon }
import ./amounts { Bar, Estimated, Known }
import ./sign_in { SignInForm }

pub view Welcome() {
  <main>
    <div class="pitch">
      <Icon name={icons.signal}/>
      <h1>"Will the data last?"</h1>
      <p>
        "Everyone on your family plan types in their phone's total now and then. See what's known, what's probably gone since, and whose reading you need most."
      </p>
      <figure class="card">
        <figcaption class="muted">"For example, on a 40 GB plan"</figcaption>
        <Bar known={15_200} estimated={8400} scale={40_000} style.height="1.25rem"/>
        <p><Known amount={15.2}/> " known, and " <Estimated mb={8400}/> " probably used since"</p>
      </figure>
    </div>
    <SignInForm/>
  </main>
}
