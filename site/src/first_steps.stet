// What the first screen says when it has no morning to show.
import icons { Icon }
import ./plan_forms { NewMorningDialog }

pub view NoBoat() {
  <div class="empty">
    <Icon name={icons.ship}/>
    <h1>"Start with your boat"</h1>
    <p>"Register it, and once the harbor master has admitted it you can reserve a turn."</p>
    <a class="button primary" href="/boats">"Register your boat"</a>
    <small>"If you work on the quay, ask the harbor master to add you to the crew."</small>
  </div>
}

pub view BoatWaiting() {
  <div class="empty">
    <Icon name={icons.hourglass}/>
    <h1>"Your boat is waiting to be admitted"</h1>
    <p>"The line will show here as soon as the harbor master has let it in."</p>
  </div>
}

pub view NothingPlanned(may_plan: Bool) {
  var is_planning = false

  <div class="empty">
    <Icon name={icons.sunrise}/>
    <h1>"No morning is open"</h1>
    if may_plan {
      <p>"Set the crane's opening time and its pace, and skippers can start to reserve."</p>
      <button class="primary" on.click={@is_planning = true}>"Plan a morning"</button>
    } else {
      <p>"The next one will show here as soon as the harbor master has planned it."</p>
    }
  </div>
  if @is_planning { <NewMorningDialog on.close={@is_planning = false}/> }
}
