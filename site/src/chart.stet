// The chart of the cave.
import ./calendar
import ./grid
import ./invention { invented }
import ./paths
import ./scenery { Mountain }

const scoops_by_eater = invented.scoops_by_eater()

pub view Chart() {
  <svg
    id="chart"
    viewBox="0 0 {grid.width} {grid.height}"
    role="img"
    aria-label="The cave, in cross-section"
  >
    <Mountain/>
    <Salt/>
  </svg>
}

// Each elephant's scoops are one path, which is far quicker to move than an element for each scoop.
view Salt() {
  <g class="salt">
    for id, elephant in invented.herd.members key id {
      <path
        id="salt-{id}"
        class="family-{elephant.family.name} shade-{invented.herd.generation_of(id) % 2}"
        d={paths.hexagons(
          scoops_by_eater[id]
            .filter(scoop => scoop < calendar.eaten)
            .map(scoop => invented.cave.cells[scoop].center())
        )}
      />
    }
  </g>
}
