// The line, drawn as a cut through the valley. The rock shows where the sensors would be close
// enough to image it, and is hatched over where they wouldn't. Only the distances are to scale.
import messages
import ../../share/gaps { Stretch }
import ../../share/laying { Task }
import ../../share/permission { Standing }
import ../../share/plan { Plan }
import ../../share/spot { LineSpot }
import ../../share/survey { Distance, Survey, Width }
import ./scale { percent, ticks }
import ./scenery { Hills, Strata }
import ./standing { Mark, StandingLabel }
import ./task
import ./words

table Say | text: Literal? {
  drawing | `The line`
  zoom    | `Zoom`
  to_ask  | `Ask next`
  gap     | `Too wide for now`
  hole    | `Blocked`
  sensors | `In the ground`
  urgent  | `Collect now`
}

Say is translated

pub view LineDrawing(
  survey: Survey,
  spots: List<LineSpot>,
  plan: Plan,
  tasks: Map<Distance, Task>,
  on.open: Text,
) {
  live to_ask = Set.of(plan.to_ask())
  var zoom: Width = 1

  <figure aria-label={say(:drawing)}>
    <div class="scroller">
      <div class="track" style.width="{@zoom * 100}%">
        <div class="sky">
          <Hills/>
          <span>{survey.start_name}</span>
          <span>{survey.end_name}</span>
        </div>
        <div class="ground">
          <Strata/>
          for gap in plan.gaps key gap.stretch.from {
            is_open = gap.to_ask is not none
            <Span kind="gap" stretch={gap.stretch} length={survey.length} has_label={is_open}/>
          }
          for hole in plan.holes key hole.from {
            <Span kind="hole" stretch={hole} length={survey.length} has_label={true}/>
          }
          for spot in spots {
            <Pin
              spot={spot}
              survey={survey}
              is_asked={@to_ask.has(spot.distance)}
              wanted={tasks.get(spot.distance)}
              room={percent(1, spots.size)}
              on.open={on.open(spot.id)}
            />
          }
        </div>
        <Axis length={survey.length} most={7 * @zoom}/>
      </div>
    </div>
    <figcaption>
      <Legend standings={spots.map(spot => spot.standing(survey.period))} tasks={tasks.values()}/>
      <label>{say(:zoom)}<input type="range" min="1" max="20" value={edit @zoom}/></label>
    </figcaption>
  </figure>
}

pub view Axis(length: Width, most: Int) {
  <div class="axis" aria-hidden="true">
    for tick in ticks(length, most) {
      <span style.left="{percent(tick, length)}%">{words.meters(tick)}</span>
    }
  </div>
}

// A pin shrinks to its `room`, in percent of the line, so that a crowded line stays legible.
view Pin(spot: LineSpot, survey: Survey, is_asked: Bool, wanted: Task?, room: F64, on.open) {
  stands = spot.standing(survey.period)
  about_sensor = match wanted {
    some(to_do) if to_do.has_sensor() => " · {to_do.serial()} · {task.describe(to_do)}"
    else => ""
  }

  name =
    "{words.meters(spot.distance)} · {spot.owner_name} · {standing.label(stands)}{about_sensor}"

  <button
    class="plain pin"
    class.asked={is_asked}
    style.left="{percent(spot.distance, survey.length)}%"
    style.width="{room}%"
    aria-label={name}
    data-tip={name}
    on.click={on.open()}
  >
    <Mark standing={stands}/>
    if wanted is some(:collect(_, due)) { <i class="sensor" class.urgent={due is :now(_)}></i> }
  </button>
}

view Span(kind: Literal, stretch: Stretch, length: Width, has_label: Bool) {
  <div
    class="span {kind}"
    style.left="{percent(stretch.from, length)}%"
    style.width="{percent(stretch.width(), length)}%"
  >
    if has_label { <b>{words.meters(stretch.width())}</b> }
  </div>
}

view Legend(standings: List<Standing>, tasks: List<Task>) {
  (in_ground, urgent) = (tasks.count(it => it.has_sensor()), tasks.count(it => it.is_urgent()))

  <ul class="legend">
    for kind in Standing.all if kind is not :owner_disabled or standings.has(kind) {
      <li><StandingLabel standing={kind}/><b>{standings.count(it => it == kind)}</b></li>
    }
    if in_ground > 0 {
      <li><i class="sensor"></i>{say(:sensors)}<b>{in_ground}</b></li>
    }
    if urgent > 0 {
      <li><i class="sensor urgent"></i>{say(:urgent)}<b>{urgent}</b></li>
    }
    <li><i class="asked"></i>{say(:to_ask)}</li>
    <li><i class="gap"></i>{say(:gap)}</li>
    <li><i class="hole"></i>{say(:hole)}</li>
  </ul>
}
