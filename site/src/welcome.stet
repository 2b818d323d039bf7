// What a visitor sees: the harbor's three rules, and the sign-in form.
import ./sign_in { SignInForm }

pub view Welcome() {
  <main class="welcome">
    <div class="pitch dark">
      <h1>"Turns at the Landing Crane"</h1>
      <ol>
        <li><strong>"Declare your boxes,"</strong>" and get a time at the crane."</li>
        <li><strong>"Count them on arrival."</strong>" Any extra goes to the end of the line."</li>
        <li><strong>"Keep your turn."</strong>" Nobody's bigger catch can push it back."</li>
      </ol>
      <Quay/>
    </div>
    <div class="door"><SignInForm/></div>
  </main>
}

view Quay() {
  <svg viewBox="0 0 480 190" aria-hidden="true">
    <circle cx="400" cy="150" r="46" fill="#f08a4b"/>
    <g fill="none" stroke="#f5b417" stroke-width="6" stroke-linejoin="round" stroke-linecap="round">
      <path d="M84 128V18M84 104 232 26 84 18M66 128h36"/>
      <path d="M232 26v44m0 0-14 14m14-14 14 14" stroke-width="2"/>
    </g>
    <g fill="#7cc4ec">
      <rect x="215" y="84" width="34" height="15" rx="2"/>
      <rect x="12" y="114" width="34" height="15" rx="2"/>
      <rect x="12" y="97" width="34" height="15" rx="2"/>
      <rect x="194" y="120" width="34" height="15" rx="2"/>
    </g>
    <path d="M276 136V98h44v38z" fill="#eef4f8"/>
    <path d="M284 106h11v11h-11zm17 0h11v11h-11z" fill="#0c2a40"/>
    <path d="M298 98V66" stroke="#eef4f8" stroke-width="3"/>
    <path d="M172 136h140l54-12-26 46H184z" fill="#d6503e"/>
    <path
      d="M0 160q20-8 40 0t40 0 40 0 40 0 40 0 40 0 40 0 40 0 40 0 40 0 40 0 40 0v38H0z"
      fill="#14507a"
    />
    <path d="M0 131h150v59H0z" fill="#4d6473"/>
  </svg>
}
