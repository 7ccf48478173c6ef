// What a visitor sees in place of any screen.
import icons { Icon }
import ./sign_in { SignInForm }

pub view Welcome() {
  <main class="welcome">
    <div class="stack">
      <p class="name"><Icon name={icons.wheat}/>"Same Day"</p>
      <h1>"Sow on different days. Flower on the same one."</h1>
      <p class="muted">
        "The crossing nursery's shared sowing plan. See which crosses are covered, which would survive a parent being early or late, and what to sow next."
      </p>
      <svg viewBox="0 0 320 84" role="img" aria-label="Three sowings that flower together">
        <rect class="shared" x="252" width="30" height="84" rx="4"/>
        for i, (sown, flowers) in [(8, 240), (64, 252), (118, 230)] key i {
          y = 16 + 26 * i
          <line x1={sown} x2={flowers} y1={y} y2={y}/>
          <circle cx={sown} cy={y} r="4"/>
          <rect x={flowers} y={y - 7} width="52" height="14" rx="7"/>
        }
      </svg>
    </div>
    <SignInForm/>
  </main>
}
