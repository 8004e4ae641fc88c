// How a spot's standing is named and drawn. Each has its own shape, so that nobody has to go by
// color.
import messages
import ../../share/permission { Standing }

table Say        | text: Literal? {
  usable         | `Usable`
  unanswered     | `Unanswered`
  other_dates    | `Other dates`
  refused        | `Refused`
  owner_disabled | `Owner disabled`
}

Say is translated

pub fn label(standing: Standing) -> Text {
  match standing {
    :usable => say(:usable)
    :unanswered => say(:unanswered)
    :other_dates => say(:other_dates)
    :refused => say(:refused)
    :owner_disabled => say(:owner_disabled)
  }
}

pub view StandingLabel(standing: Standing) {
  <span class="standing"><Mark standing={standing}/>{label(standing)}</span>
}

// Seismologists draw a sensor as a triangle that points into the ground.
pub view Mark(standing: Standing) {
  <svg class="mark {standing.name}" viewBox="0 0 20 20" aria-hidden="true">
    match standing {
      :refused => <path d="M4.5 5.5l11 11M15.5 5.5l-11 11"/>
      :owner_disabled => {
        <circle cx="10" cy="11" r="6.5"/>
        <path d="M7 11h6"/>
      }
      else => <path d="M2.5 4h15L10 18z"/>
    }
    if standing is :other_dates { <path class="half" d="M2.5 4H10v14z"/> }
  </svg>
}
