// What a form that reserves has to say once the morning's auction has started.
import locale
import time
import ../../src/board { Board }

// The server refuses a late reservation without `is_warned`, so no form can leave this out.
pub view AuctionWarning(board: Board) {
  if board.now.at >= board.auction.at {
    <div class="alert warning auction-started" role="alert">
      <input type="hidden" name="is_warned" value="true"/>
      <p>
        "{locale.date(board.date, :weekday)}'s auction started at {board.auction.text}. "
        "This reserves a turn for {day(board.date)}."
      </p>
      if board.open_dates.first_where(date => date > board.date) is some(next) {
        <a href="/mornings/{next}">"Go to {day(next)}"</a>
      }
    </div>
  }
}

fn day(date: time.Date) -> Text {
  "{locale.date(date, :weekday)}, {locale.date(date, :month_and_day)}"
}
