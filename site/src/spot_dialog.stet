// One spot, its owner's answer and its sensor, with the buttons that change or remove it.
import calls
import messages
import widgets/dialog
import ../../share/laying { Task }
import ../../share/period { Period }
import ../../share/spot { LineSpot }
import ../../src/spots { SpotDetails }
import ./forms { FormDialog }
import ./sensor_form { SensorButton }
import ./spot_form { SpotEditor }
import ./standing { StandingLabel }
import ./task { TaskLabel }
import ./words

table Say                             | text: Literal? {
  owner                               | `Owner`
  standing                            | `For the survey's dates`
  available                           | `Available`
  note                                | `Their note`
  answered                            | `Answered`
  refused_by                          | `Refused earlier by`
  sensor                              | `Sensor`
  in_ground(serial: Text, date: Text) | `{serial}, since {date}`
  to_do                               | `What to do`
  change                              | `Edit`
  remove                              | `Remove`
  close                               | `Close`
  remove_question(distance: Text)     | `Remove the spot at {distance}?`
  remove_detail                       | `Its owner will no longer see it. A permission for it is erased, but a refusal is remembered.`
  remove_spot                         | `Remove spot`
}

Say is translated

pub view SpotDialog(
  survey_id: Text,
  spot: LineSpot,
  owner_email: Text,
  period: Period,
  wanted: Task?,
  on.lay,
  on.close,
) {
  live decision = calls.deciding_on(spot)
  var is_editing = false

  fn remove() {
    question = say(:remove_question(words.meters(spot.distance)))
    if await dialog.confirm(
      question,
      say(:remove_detail),
      accept: say(:remove_spot),
      is_destructive: true,
    ) {
      await Server.spots.remove(@decision.seen)
    }
  }

  <FormDialog label={spot.place} on.close={on.close()}>
    if @is_editing {
      <SpotEditor
        id={spot.id}
        details={SpotDetails { distance: spot.distance, place: spot.place, owner_email }}
        answer={spot.answer}
        on.save={
          await Server.spots.change(@decision.seen, value)
          @is_editing = false
        }
        on.cancel={@is_editing = false}
      />
    } else {
      <div class="stack">
        <hgroup><h2>{spot.place}</h2><p>{words.meters(spot.distance)}</p></hgroup>
        <Facts spot={spot} owner_email={owner_email} period={period} wanted={wanted}/>
        <div class="row">
          <SensorButton
            survey_id={survey_id}
            distance={spot.distance}
            wanted={wanted}
            on.lay={on.lay()}
          />
          <button on.click={@is_editing = true}>{say(:change)}</button>
          <button class="ghost" on.click={await remove()}>{say(:remove)}</button>
          <button class="end" autofocus on.click={on.close()}>{say(:close)}</button>
        </div>
      </div>
    }
  </FormDialog>
}

view Facts(spot: LineSpot, owner_email: Str, period: Period, wanted: Task?) {
  <dl>
    <dt>{say(:owner)}</dt>
    <dd>"{spot.owner_name} ({owner_email})"</dd>
    <dt>{say(:standing)}</dt>
    <dd><StandingLabel standing={spot.standing(period)}/></dd>
    if wanted is some(:collect(in_ground, _)) {
      <dt>{say(:sensor)}</dt>
      <dd>{say(:in_ground(in_ground.serial, words.date(in_ground.since)))}</dd>
    }
    if wanted is some(to_do) {
      <dt>{say(:to_do)}</dt>
      <dd><TaskLabel task={to_do}/></dd>
    }
    if spot.answer is some(answer) {
      if answer.decision is :allow(_) {
        <dt>{say(:available)}</dt>
        <dd>{words.allowed_dates(spot.answer)}</dd>
      }
      if not answer.note.is_blank() {
        <dt>{say(:note)}</dt>
        <dd class="typed">{answer.note}</dd>
      }
      <dt>{say(:answered)}</dt>
      <dd>{words.date_time(answer.given_at)}</dd>
    }
    if not spot.refused_by_others.is_empty() {
      <dt>{say(:refused_by)}</dt>
      <dd>{words.refusals(spot.refused_by_others)}</dd>
    }
  </dl>
}
