// The year that the card shows.
import ./fresh { fresh_in }
import ./invention { invented }
import ./years

const time_per_year = 50ms

pub var year = years.last
pub var is_playing = false

// The last year that the card stopped on. It lags while the years play or are dragged through.
pub var resting_year = years.last
pub live is_at_rest = not @is_playing and @resting_year == @year

// The scoops on show are those numbered below this.
pub live eaten = invented.eaten_by(@year)
pub live fresh = fresh_in(invented, @year)

pub fn go_to(wanted: Int) {
  @is_playing = false
  @year = wanted.clamp(years.first, years.last)
}

pub fn play_or_pause() {
  @is_playing = not @is_playing
  if @is_playing and @year == years.last { @year = years.first }
}

task play {
  run while @is_playing

  while @year < years.last {
    await sleep(time_per_year)
    @year += 1
  }

  @is_playing = false
}

task come_to_rest {
  restart on @year

  await sleep(300ms)
  @resting_year = @year
}
