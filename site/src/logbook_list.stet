// A morning's logbook, newest first.
import calls
import time
import ../../src/logbook

pub view Logbook(date: time.Date) {
  var cursor = ""
  live latest = Server.logbook.page(date, @cursor)
  live shown = calls.keep_previous(@latest)

  <section class="logbook">
    <h2>"Logbook"</h2>
    if @shown.value is some(page) {
      <ol>
        for line in page.lines {
          <li>
            <span class="clock muted">{line.time}</span>
            <p>{line.text}</p>
            <small class="muted">{line.by}</small>
          </li>
        }
      </ol>
      <div class="row">
        if @cursor != "" {
          <button class="small" on.click={@cursor = ""}>"Latest entries"</button>
        }
        if page.earlier is some(earlier) {
          <button class="small" on.click={@cursor = earlier}>"Earlier entries"</button>
        }
      </div>
    }
  </section>
}
