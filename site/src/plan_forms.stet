// The dialogs in which a harbor master plans a morning, or changes one.
import editing { Draft }
import locale
import router
import text_search
import time
import widgets/combobox
import widgets/dialog
import ../../src/mornings { Schedule }
import ./layout { Field }

pub view NewMorningDialog(on.close) {
  live suggestion = Server.mornings.suggest()
  var tomorrow = locale.local_date(Clock.now() + 24h) else time.date(Clock.now() + 24h)

  <dialog.Dialog aria-label="Plan a morning" on.close={on.close()}>
    <h2>"Plan a morning"</h2>
    if @suggestion is some(found) {
      <NewMorningForm
        date={found.date else @tomorrow}
        usual={found.schedule else first_schedule()}
        on.close={on.close()}
      />
    }
  </dialog.Dialog>
}

// The harbor is taken to be where the harbor master's device is.
fn first_schedule() -> Schedule {
  Schedule {
    opens: time.TimeOfDay { hour: 4, minute: 0, second: 0, ms: 0 },
    auction: time.TimeOfDay { hour: 7, minute: 0, second: 0, ms: 0 },
    minutes_per_box: 1,
    zone: locale.zone_name() else "UTC",
  }
}

view NewMorningForm(date: time.Date, usual: Schedule, on.close) {
  var draft = Draft<Schedule>.blank().preset((edit blank) => blank.set(usual))

  <form
    edits={edit @draft}
    key={1}
    on.submit={
      planned = await Server.mornings.add(form)
      router.push("/mornings/{planned}")
    }
  >
    <Field label="Date" name="date" type="date" value={date} required/>
    <ScheduleFields schedule={edit @draft}/>
    <footer>
      <button type="button" on.click={on.close()}>"Cancel"</button>
      <button class="primary">"Open for reservations"</button>
    </footer>
  </form>
}

pub view ChangePlanDialog(date: time.Date, saved: Schedule, on.close) {
  var draft = Draft.of(saved)

  fn call_off() {
    await Server.mornings.call_off(date)
    router.push("/mornings")
  }

  <dialog.Dialog aria-label="Change the plan" on.close={on.close()}>
    <form
      edits={edit @draft}
      key={date}
      on.submit={
        await Server.mornings.change(date, form)
        on.close()
      }
    >
      <h2>"Change the plan"</h2>
      <p class="muted">"Every boat keeps its place, and its time is worked out again."</p>
      <ScheduleFields schedule={edit @draft}/>
      <footer>
        <button type="button" class="link danger call-off" on.click={await call_off()}>
          "Call off this morning"
        </button>
        <button type="button" on.click={on.close()}>"Cancel"</button>
        <button class="primary">"Save the plan"</button>
      </footer>
    </form>
  </dialog.Dialog>
}

view ScheduleFields(edit schedule: Draft<Schedule>) {
  <div class="field-row">
    <Field label="Crane opens" type="time" value={edit @schedule.opens} required/>
    <Field label="Auction starts" type="time" value={edit @schedule.auction} required/>
    <Field
      label="Minutes per box"
      inputmode="decimal"
      value={edit @schedule.minutes_per_box}
      required
    />
    <ZoneField zone={edit @schedule.zone}/>
  </div>
  <div>
    <label>
      "Notice to skippers (optional)"
      <textarea value={edit @schedule.notice}></textarea>
    </label>
  </div>
}

view ZoneField(edit zone: Draft<Text>) {
  live names = Server.mornings.zones()
  live matches =
    (@names else []).filter(name => text_search.contains(name, @zone.text().replace(" ", "_")))

  <div>
    <label>
      "Harbor's time zone"
      <combobox.Combobox
        form-part={edit @zone}
        text={@zone.text()}
        options={@matches[..min(@matches.size, 8)]}
        on.input={@zone.set(value)}
        on.pick={@zone.set(value)}
      >
        view row(name) { {name} }
      </combobox.Combobox>
    </label>
  </div>
}
