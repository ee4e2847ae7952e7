// A map of Alder Bay, whose neighborhoods are buttons.
import ../dashboard
import ../rules/homes { Neighborhood }
import ../rules/selection { Group }
import ./tones { tone_of }

// A neighborhood's outline, and the middle of its label.
table shape_of(neighborhood: Neighborhood) -> (Literal, Int, Int) {
  :wharf     => ("M104 156L168 150L226 166L206 196H180v14h-11v-14h-20v18h-11v-18h-20v12h-11v-12H84Z", 153, 175)
  :millside  => ("M10 84L92 88L104 156L84 196L30 186L6 136Z", 53, 136)
  :northgate => ("M14 30L70 10L140 16L150 66L92 88L10 84Z", 78, 50)
  :old_town  => ("M92 88L150 66L176 92L168 150L104 156Z", 135, 116)
  :elm_park  => ("M176 92L252 78L256 132L226 166L168 150Z", 213, 122)
  :heights   => ("M140 16L196 6L250 30L252 78L176 92L150 66Z", 198, 49)
}

pub view TownMap() {
  <svg class="map" viewBox="0 0 262 232">
    <path class="bay" d="M22 176L250 128Q266 190 246 214Q220 234 130 230Q20 230 22 176Z"/>
    <path class="waves" d="M48 208q5-5 10 0t10 0t10 0M206 210q5-5 10 0t10 0t10 0"/>
    for neighborhood in Neighborhood.all { <Area neighborhood={neighborhood}/> }
  </svg>
}

view Area(neighborhood: Neighborhood) {
  live group = Group.neighborhood(neighborhood)

  (outline, x, y) = shape_of(neighborhood)

  <g
    class="area tone-{tone_of(@group)}"
    class.left-out={not dashboard.selection.includes(@group)}
    role="button"
    tabindex="0"
    aria-label={neighborhood.label}
    aria-pressed={dashboard.selection.groups.has(@group)}
    on.click={dashboard.toggle(@group)}
    on.keydown={
      if event.key is not "Enter" | " " { return }
      event.prevent_default()
      if not event.repeat { dashboard.toggle(@group) }
    }
  >
    <path d={outline}/>
    <text x={x} y={y}>{neighborhood.label}</text>
  </g>
}
