// Where the scoops are on the chart.
import ./arrangement { Arrangement }
import ./calendar
import ./grouping { Sign }
import ./invention { invented }

pub var chosen = Arrangement.cave

pub live layout = @chosen.lay_out(invented)

// Where each scoop that has been eaten is drawn.
pub live positions = @layout.centers(calendar.eaten)

pub live signs: List<Sign> = if @chosen is :chambers(grouping) {
  grouping.signs(invented, calendar.year)
} else {
  []
}

pub fn choose(wanted: Arrangement) { @chosen = wanted }
