// A skipper's own boats, and the form that registers one.
import ../../src/boats { OwnBoat }
import ../../src/state { Standing }
import ./layout { Field, Shell }

view BoatsScreen() at "/" in Shell {
  live own_boats = await Server.boats.mine()

  <title>"Boats"</title>
  <main class="flow">
    <h1>"Boats"</h1>
    for boat in @own_boats { <OwnBoatCard boat={boat}/> }
    <RegisterForm/>
  </main>
}

view OwnBoatCard(boat: OwnBoat) {
  <article class="card own-boat">
    <h3>"{boat.name} " <small class="muted">{boat.mark}</small></h3>
    <StandingBadge standing={boat.standing}/>
  </article>
}

view StandingBadge(standing: Standing) {
  match standing {
    :waiting => <span class="badge warning">"Waiting to be admitted"</span>
    :admitted => <span class="badge success">"Admitted"</span>
    :suspended => <span class="badge danger">"Suspended"</span>
  }
}

view RegisterForm() {
  <form
    class="card"
    on.submit={
      _ = await Server.boats.register(form)
      form.reset()
    }
  >
    <h3>"Register a boat"</h3>
    <Field label="Boat's name" name="name" required autocomplete="off"/>
    <Field label="Registration" name="mark" required autocomplete="off" placeholder="PD 340"/>
    <button class="primary">"Register"</button>
  </form>
}
