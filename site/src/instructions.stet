// The panels of pictograms, each of which can be demonstrated on the chart.
import ./advice { Advice }
import ./arrangement { Arrangement }
import ./calendar
import ./invention { invented }
import ./onward
import ./scenes
import ./scrolling
import ./selection
import ./stage
import ./years

pub view Instructions() {
  <section aria-labelledby="instructions">
    <h2 id="instructions">"For your safety"</h2>
    <ol>
      for topic in Advice.all {
        <li class="panel">
          <Scene topic={topic}/>
          <h3>{topic.order}</h3>
          <p>{topic.small_print(invented)}</p>
          if invitation_to(topic) is some(invitation) {
            <button class="small" on.click={demonstrate(topic)}>{invitation}</button>
          }
        </li>
      }
    </ol>
  </section>
}

view Scene(topic: Advice) {
  <svg viewBox="0 0 300 170" aria-hidden="true">
    <rect y="150" width="300" height="20"/>
    match topic {
      :own_salt => <scenes.OwnSaltFirst/>
      :follow => <scenes.FollowTeacher/>
      :fork => <scenes.AnotherWall/>
      :exit => <scenes.FloorLights/>
      :drought => <scenes.Drought/>
      :tusk => <scenes.FavoredTusk/>
      :stow => <scenes.StowedTrunk/>
      :invented => <scenes.DoNotCite/>
    }
  </svg>
}

table invitation_to(topic: Advice) -> Str? {
  :own_salt => "Show her salt"
  :follow   => "Watch the cave grow"
  :fork     => "Show the first fork"
  :exit     => "Light all their names"
  :drought  => "Sort by drought"
  :tusk     => "Sort by tusk"
  :stow     => "Take your seats"
  :invented => none
}

table arrangement_for(topic: Advice) -> Arrangement {
  :drought => :chambers(:drought)
  :tusk    => :chambers(:tusk)
  :stow    => :cabin
  else     => :cave
}

fn demonstrate(topic: Advice) {
  play_once_in_cave.stop()
  calendar.go_to(years.last)
  stage.choose(arrangement_for(topic))
  match topic {
    :own_salt => {
      selection.follow_elephant(advice.hungriest(invented))
      scrolling.bring_scoop_into_view()
    }
    :follow => {
      play_once_in_cave()
      scrolling.bring_deck_into_view()
    }
    :fork => {
      show_first_fork()
      scrolling.bring_scoop_into_view()
    }
    :exit => {
      onward.choose(:way_out)
      selection.follow(advice.deepest_scoop(invented))
      scrolling.bring_scoop_into_view()
    }
    else => scrolling.bring_deck_into_view()
  }
}

// This gives up if the reader picks an arrangement or a year while the scoops are walking back.
action play_once_in_cave() {
  restart if running

  while not stage.is_settled {
    _ = await Window.next_frame()
    if stage.chosen != :cave or calendar.year != years.last { return }
  }

  calendar.play_or_pause()
}

// It's shown as it was at her last visit, before later tunnels crowded round it.
fn show_first_fork() {
  selection.follow_elephant(invented.herd.members.find_where(it => it.habit == :forked) else return)
  calendar.go_to(invented.scoops[selection.followed else return].year)
}
