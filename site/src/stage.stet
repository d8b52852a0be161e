// Where the scoops are on the chart.
import ./calendar
import ./invention { invented }
import ./layout { Layout }

pub live layout = Layout.of_cave(invented)

// Where each scoop that has been eaten is drawn.
pub live positions = @layout.centers(calendar.eaten)
