// Whether the board on screen has gone too long without being brought up to date. One that's in
// touch changes at least once a minute, since it has the time on it.
import ../../src/board { Board }

const longest_silence = 3m

// A device's date can be set back, and its timers can stop while it sleeps, so this goes by both.
data Arrival { watch: Board, by_date: Moment, by_timer: MonotonicTime }

fn Arrival.new(watch: Board) -> Arrival {
  Arrival { watch, by_date: Clock.now(), by_timer: Clock.monotonic() }
}

fn Arrival.is_old(self) -> Bool {
  max(Clock.now() - @by_date, Clock.monotonic() - @by_timer) >= longest_silence
}

// This outlasts the screen, since going Back shows the last board again.
var latest: Arrival? = none

pub helper freshness(watch: Board) {
  pub var is_out_of_date = false

  task keep_time {
    restart on watch

    if @latest?.watch != watch { @latest = Arrival(watch) }
    @is_out_of_date = @latest?.is_old() == true
    while not @is_out_of_date {
      await sleep(1s)
      if @latest?.is_old() != true { continue }

      // The device's date may only have been put forward, so the server gets a moment to answer.
      ask_again()
      await sleep(2s)
      @is_out_of_date = @latest?.is_old() == true
    }
  }
}

action ask_again() {
  restart if running

  answer = await Server.board.tonight() catch _ { return }
  if @latest?.watch == answer { @latest = Arrival(answer) } else { Server.refresh() }
}
