// The coming hour, drawn like a tuning dial, with a track for each station.
import ./format
import ./state
import ./timetable

const behind = 5m
const span = 65m

pub view Dial() {
  live from = timetable.now.round_down(5s) - behind
  live ticks =
    List.filled_by(7, i => @from.round_up(10m) + 10m * i).filter(at => at < @from + span - 2m)

  <div class="dial" role="img" aria-label="The contacts of the coming hour">
    <div class="scale">
      for tick in @ticks key tick {
        <span style.left="{share(tick - @from)}%">{format.clock(tick)}</span>
      }
      <i class="needle" style.left="{share(behind)}%"></i>
    </div>
    for lane in state.lanes {
      schedule = lane.station.schedule
      <b class="call-sign">{lane.station.call_sign}</b>
      <div class="track" id="track-{lane.id}">
        for start in schedule.starts_between(@from, @from + span) key start {
          <span
            class.loaded={start == timetable.next_start(lane) and not lane.line.is_empty()}
            style.left="{share(start - @from)}%"
            style.width="{share(schedule.length())}%"
          ></span>
        }
      </div>
    }
  </div>
}

// A length of time as a percentage of the dial's width.
fn share(length: Duration) -> F64 { F64(length.ms() * 10_000 / span.ms()) / 100.0 }
