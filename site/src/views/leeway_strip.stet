// What would become of the call if the selected press were made at each other moment.
import ../rules/leeway { Zone }

pub view LeewayStrip(zones: List<Zone>, delay: Int, scale: Int) {
  <div class="strip" aria-hidden="true">
    for i, zone in zones key i {
      <span
        class="zone verdict-{zone.verdict.name}"
        style.left="{(zone.first + delay) * scale}px"
        style.width="{(zone.last + 1 - zone.first) * scale}px"
      >
        {zone.verdict.label}
      </span>
    }
  </div>
}
