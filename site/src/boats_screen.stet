// A skipper's own boats, and for the crew, everyone's.
import editing { Draft }
import widgets/toasts
import ../../src/account
import ../../src/boats { OwnBoat }
import ./boat_parts { StandingBadge }
import ./layout { Field, Shell }
import ./register_table { RegisterTable }

view BoatsScreen() at "/boats" in Shell {
  live me = await Server.account.me()
  live own_boats = await Server.boats.mine()

  <title>"Boats"</title>
  <main class="flow">
    <hgroup>
      <h1>"Boats"</h1>
      <p>"A boat can reserve turns once the harbor master has admitted it."</p>
    </hgroup>
    if @me.is_crew { <RegisterTable may_decide={@me.is_master}/> }
    <section>
      <h2>"Your boats"</h2>
      <div class="cards">
        for boat in @own_boats { <OwnBoatCard boat={boat}/> }
        <RegisterForm/>
      </div>
    </section>
  </main>
}

view OwnBoatCard(boat: OwnBoat) {
  <article class="card stack own-boat">
    <div class="row">
      <h3>"{boat.name} " <small class="muted">{boat.mark}</small></h3>
      <span class="end"><StandingBadge standing={boat.standing}/></span>
    </div>
    <PhoneForm boat={boat}/>
    if boat.standing is :waiting {
      <button class="link" on.click={await Server.boats.withdraw(boat.id)}>
        "Withdraw {boat.name}"
      </button>
    }
  </article>
}

view PhoneForm(boat: OwnBoat) {
  var draft = Draft.of(boat.phone)

  <form
    edits={edit @draft}
    key={boat.id}
    on.submit={
      await Server.boats.set_phone(boat.id, form)
      toasts.show("The crew has the new number.", kind: :success)
    }
  >
    <Field label="Phone aboard {boat.name}" type="tel" value={edit @draft}/>
    <button>"Save number"</button>
  </form>
}

view RegisterForm() {
  <form
    class="card"
    on.submit={
      _ = await Server.boats.register(form)
      form.reset()
    }
  >
    <h3>"Register a boat"</h3>
    <Field label="Boat's name" name="name" required autocomplete="off"/>
    <Field label="Registration" name="mark" required autocomplete="off" placeholder="PD 340"/>
    <Field label="Phone aboard (optional)" name="phone" type="tel" autocomplete="tel"/>
    <small class="muted">"Only the quay crew and the harbor master see the number."</small>
    <button class="primary">"Register"</button>
  </form>
}
