// How a spot's standing is drawn. Each has its own shape, so that nobody has to go by color.
import ../../share/permission { Standing }

// Seismologists draw a sensor as a triangle that points into the ground.
pub view Mark(standing: Standing) {
  <svg class="mark {standing.name}" viewBox="0 0 20 20" aria-hidden="true">
    match standing {
      :refused => <path d="M4.5 5.5l11 11M15.5 5.5l-11 11"/>
      else => <path d="M2.5 4h15L10 18z"/>
    }
    if standing is :other_dates { <path class="half" d="M2.5 4H10v14z"/> }
  </svg>
}
