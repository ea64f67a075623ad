// What a visitor sees: what the app is for, with an example to try, and the form to sign in.
import icons { Icon }
import ../../share/paper { Format }
import ./chance_chart { ChanceChart }
import ./sign_in { SignInForm }

pub view Welcome() {
  <main class="welcome">
    <div class="stack">
      <p class="eyebrow hint"><Icon name={icons.atom}/>"For oral exams in physics"</p>
      <h1>"Draw your oral topics"</h1>
      <p class="lead">
        "Tick the topics you can defend, see your exact chance of drawing enough of them, and make the draw itself on the day. Your professor never sees your ticks."
      </p>
    </div>
    <SignInForm/>
    <div class="card stack">
      <h2>"Say there are 30 topics. You draw 4, and answer 2."</h2>
      <ChanceChart topic_count={30} format={Format { drawn: 4, answered: 2 }}/>
    </div>
  </main>
}
