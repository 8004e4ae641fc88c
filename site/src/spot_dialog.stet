// One spot and its owner's answer, with the buttons that change or remove it.
import calls
import locale
import messages
import widgets/dialog
import ../../share/period { Period }
import ../../share/spot { LineSpot }
import ../../src/spots { SpotDetails }
import ./forms { FormDialog }
import ./spot_form { SpotEditor }
import ./standing { StandingLabel }
import ./words

table Say                         | text: Literal? {
  owner                           | `Owner`
  standing                        | `For the survey's dates`
  available                       | `Available`
  note                            | `Their note`
  answered                        | `Answered`
  refused_by                      | `Refused earlier by`
  change                          | `Edit`
  remove                          | `Remove`
  close                           | `Close`
  remove_question(distance: Text) | `Remove the spot at {distance}?`
  remove_detail                   | `Its owner will no longer see it. A permission for it is erased, but a refusal is remembered.`
  remove_spot                     | `Remove spot`
}

Say is translated

pub view SpotDialog(spot: LineSpot, owner_email: Text, period: Period, on.close) {
  live decision = calls.deciding_on(spot)
  var is_editing = false

  fn remove() {
    question = say(:remove_question(words.meters(spot.distance)))
    if await dialog.confirm(
      question,
      say(:remove_detail),
      accept: say(:remove_spot),
      is_destructive: true,
    ) {
      await Server.spots.remove(@decision.seen)
    }
  }

  <FormDialog label={spot.place} on.close={on.close()}>
    if @is_editing {
      <SpotEditor
        id={spot.id}
        details={SpotDetails { distance: spot.distance, place: spot.place, owner_email }}
        answer={spot.answer}
        on.save={
          await Server.spots.change(@decision.seen, value)
          @is_editing = false
        }
        on.cancel={@is_editing = false}
      />
    } else {
      <div class="stack">
        <hgroup><h2>{spot.place}</h2><p>{words.meters(spot.distance)}</p></hgroup>
        <Facts spot={spot} owner_email={owner_email} period={period}/>
        <div class="row">
          <button on.click={@is_editing = true}>{say(:change)}</button>
          <button class="ghost" on.click={await remove()}>{say(:remove)}</button>
          <button class="end" autofocus on.click={on.close()}>{say(:close)}</button>
        </div>
      </div>
    }
  </FormDialog>
}

view Facts(spot: LineSpot, owner_email: Str, period: Period) {
  <dl>
    <dt>{say(:owner)}</dt>
    <dd>"{spot.owner_name} ({owner_email})"</dd>
    <dt>{say(:standing)}</dt>
    <dd><StandingLabel standing={spot.standing(period)}/></dd>
    if spot.answer is some(answer) {
      if answer.decision is :allow(_) {
        <dt>{say(:available)}</dt>
        <dd>{words.allowed_dates(spot.answer)}</dd>
      }
      if not answer.note.is_blank() {
        <dt>{say(:note)}</dt>
        <dd class="typed">{answer.note}</dd>
      }
      <dt>{say(:answered)}</dt>
      <dd>{locale.date_time(answer.given_at)}</dd>
    }
    if not spot.refused_by_others.is_empty() {
      <dt>{say(:refused_by)}</dt>
      <dd>{words.refusals(spot.refused_by_others)}</dd>
    }
  </dl>
}
