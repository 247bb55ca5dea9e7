// A ruler for the current feature, on which flattery always runs to the right.
import ./casting { appeal }
import ./commission { Commission }
import ./face { Feature }
import ./people { color }
import ./pins { pins }

pub view Gauge(commission: Commission, feature: Feature) {
  live portrait = commission.portrait
  live start = appeal(@portrait.truth, @portrait.ideal, feature)
  live reach = appeal(@portrait.face, @portrait.ideal, feature)

  <div class="gauge" role="img" aria-label="A ruler for the {feature.name}">
    <div class="ruler">
      <div class="stroke" style.left="{@start}%" style.width="{@reach - @start}%"></div>
      for pin in pins(commission, feature) {
        <div
          class="pin"
          style.left="{pin.appeal}%"
          style.--row={pin.row}
          style.--color={color(pin.role)}
        >
          <span>{pin.role.name}</span>
        </div>
      }
    </div>
    <span class="ideal">"♥"</span>
  </div>
}
