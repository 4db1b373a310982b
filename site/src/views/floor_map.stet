// The warehouse from above, at the second that's showing.
import ../rules/floor { Aisle, Place, Tile, barrier_column, route, tiles }
import ../rules/replay { Frame }
import ../rules/robot { World }
import ../state/playback
import ../state/stage
import ./goal_colors { color_class }

const tile_width = 70
const tile_height = 52

fn left(column: Int) -> Int { 110 + column * tile_width }
fn top(row: Int) -> Int { 38 + row * tile_height }
fn position(tile: Tile) -> Text { "{left(tile.x)},{top(tile.y)}" }

pub view FloorMap() {
  live frame = playback.frame
  live world = @frame.world
  live ghost = if stage.change is some(change) and playback.second > change.second {
    stage.baseline_trial?.played.frames[playback.second].world.robot.tile
  } else {
    none
  }

  <div class="floor">
    <svg viewBox="0 0 780 284" role="img" aria-label="The warehouse floor">
      <Building/>
      <Stations world={@world}/>
      if @frame.choice?.action is some(:drive(place, aisle)) {
        points = route(@world.robot.tile, place, aisle).map(position).join(" ")
        <polyline class="route {color_class(@frame.goal())}" points={points}/>
      }
      for aisle in Aisle.all if @world.is_blocked(aisle) { <Barrier aisle={aisle}/> }
      if @ghost is some(tile) {
        <Mover tile={tile} class="ghost-robot">
          <rect x="-23" y="-17" width="46" height="34" rx="10"/>
          <text y="4">"before"</text>
        </Mover>
      }
      <Robot frame={@frame}/>
    </svg>
    <Readings world={@world}/>
  </div>
}

view Building() {
  for tile in tiles() key position(tile) {
    <rect class="tile" x={left(tile.x) - 34} y={top(tile.y) - 25} width="68" height="50" rx="5"/>
  }
  for column in 1..8 {
    <Rack column={column} row={1}/>
    <Rack column={column + 1} row={3}/>
    <Rack column={column + 1} row={4}/>
  }
  for aisle in Aisle.all {
    <text class="paint" x={left(2)} y={top(aisle.y) + 20}>{aisle.label}</text>
  }
}

// The gaps among the boxes are only there to look lived in.
view Rack(column: Int, row: Int) {
  <g transform="translate({left(column)} {top(row)})">
    <rect class="rack" x="-32" y="-17" width="64" height="34" rx="3"/>
    for slot in 0..3 if (column * 7 + row * 5 + slot * 3) % 5 != 0 {
      <rect class="box" x={slot * 19 - 27} y="-11" width="16" height="22" rx="2"/>
    }
  </g>
}

view Stations(world: World) {
  <Station place={:packing} name="Packing" side={-1}>
    for roller in -2..=2 { <path class="roller" d="M{roller * 8} -12v24"/> }
  </Station>
  <Station place={:shelf} name="Shelf" side={1}>
    <rect
      class="tote"
      class.slippery={world.troubles.has(:slippery_tote)}
      x="-12"
      y="-9"
      width="24"
      height="18"
      rx="3"
    />
  </Station>
  <Station place={:dock} name="Dock" side={-1}>
    <path class="bolt" class.off={world.troubles.has(:charger_off)} d="M3-13-8 2h7l-2 11L8-2H1z"/>
  </Station>
}

view Station(place: Place, name: Str, side: Int, children: view()) {
  <g transform="translate({left(place.x) + side * 66} {top(place.y)})">
    <rect class="station" x="-25" y="-19" width="50" height="38" rx="6"/>
    <text class="station-name" y="-27">{name}</text>
    children()
  </g>
}

view Barrier(aisle: Aisle) {
  <g class="barrier" transform="translate({left(barrier_column) + tile_width / 2} {top(aisle.y)})">
    <path class="board" d="M0-29v58"/>
    <path class="stripes" d="M0-29v58"/>
  </g>
}

view Robot(frame: Frame) {
  live robot = frame.world.robot
  live doing = if frame.is_working { frame.choice?.action } else { none }

  <Mover tile={@robot.tile} class="robot {color_class(frame.goal())}">
    if @doing is some(:chore(chore, _)) and chore != :hold_still {
      <circle class="pulse {chore.motor.name}" r="30"/>
    }
    <path class="wheel" d="M-15-19h30M-15 19h30"/>
    <rect class="body" x="-23" y="-17" width="46" height="34" rx="10"/>
    <rect class="visor" x="-16" y="-11" width="32" height="14" rx="7"/>
    <path class="eyes" d={if @robot.battery == 0 { "M-9-4h4M5-4h4" } else { "M-7-6v4M7-6v4" }}/>
    if @robot.is_carrying {
      <rect class="tote" x="-12" y="6" width="24" height="16" rx="3"/>
    }
    if frame.world.troubles.has(:person_nearby) {
      <g class="person" transform="translate(38 -8)">
        <circle cy="-13" r="7"/>
        <path d="M-10 14v-9a10 10 0 0 1 20 0v9z"/>
      </g>
    }
  </Mover>
}

// It glides only during play. After a jump in time it would glide through the racks.
view Mover(tile: Tile, children: view(), ...g) {
  <g
    ...
    style.translate="{left(tile.x)}px {top(tile.y)}px"
    style.transition-duration="{if playback.is_playing { 1000 / playback.speed } else { 0 }}ms"
  >
    children()
  </g>
}

view Readings(world: World) {
  <ul class="readings">
    <li>
      <meter
        min="0"
        max="100"
        low="25"
        high="50"
        optimum="100"
        value={world.robot.battery}
        aria-hidden="true"
      ></meter>
      "Battery {world.robot.battery}%"
    </li>
    <li>"{world.robot.delivered} delivered"</li>
    for trouble in world.troubles { <li class="trouble">{trouble.label}</li> }
  </ul>
}
