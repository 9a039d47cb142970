// What a visitor sees: how sign-offs work, and the form to sign in.
import icons { Icon }
import ./sign_in { SignInForm }

pub view Welcome() {
  <main>
    <div>
      <h1>"Twice Seen"</h1>
      <p class="motto">"Once might be luck. Twice is a skill."</p>
      <ol>
        <Step icon={icons.hand} title="Ask to be watched" class="is-unstarted">
          "An assistant records a pass or a miss, and leaves you a note."
        </Step>
        <Step icon={icons.check} title="Let some days go by" class="is-seen_once">
          "Your checklist gives the first date on which a second showing counts."
        </Step>
        <Step icon={icons.check_check} title="Show someone else" class="is-confirmed">
          "A pass from a second observer confirms it, if there's been no miss since the first."
        </Step>
      </ol>
    </div>
    <SignInForm/>
  </main>
}

view Step(icon: icons.Drawing, title: Str, children: view(), ...li) {
  <li ...>
    <span class="ring"><Icon name={icon}/></span>
    <div><h2>{title}</h2><p class="muted">children()</p></div>
  </li>
}
