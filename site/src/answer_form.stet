// Allowing or refusing one spot, or several at once.
import calls
import editing { Draft }
import icons { Icon }
import locale
import messages
import widgets/toasts
import ../../share/own_spot { ChosenSpots, OwnSpot }
import ../../share/period { Period, covers }
import ../../share/permission { Dates, Decision, max_periods }
import ../../share/survey { Terms }
import ../../src/land { Reply, Request }
import ./forms { FormButtons, FormDialog, PeriodFields }
import ./words

table Say                  | text: Literal? {
  allow(count: Int)        | `{count, plural, one {Allow} other {Allow all}}`
  refuse(count: Int)       | `{count, plural, one {Refuse} other {Refuse all}}`
  change_dates             | `Change dates`
  change_note              | `Change note`
  allow_title              | `When is your land available?`
  refuse_title(count: Int) | `{count, plural, one {Refuse this spot?} other {Refuse these # spots?}}`
  more_dates               | `Add other dates`
  remove_dates             | `Remove these dates`
  covered                  | `These dates cover the whole survey. If you can offer more days, that helps in case it has to move.`
  not_covered(dates: Text) | `The survey needs every day of {dates}. You can still send these dates, in case it moves.`
  access_note              | `Anything that the crew should know (optional)`
  access_example           | `Gates, dogs, crops, or whom to call first`
  refusal_note             | `A note, if you like. You don't have to give a reason.`
  send_permission          | `Give permission`
  send_refusal             | `Send refusal`
  saved                    | `Your answer has been saved.`
}

Say is translated

pub view AnswerButtons(spots: ChosenSpots, request: Request) {
  live deciding = calls.deciding_on(spots)
  live terms = calls.deciding_on(Terms { start_name: request.start_name, purpose: request.purpose })
  live saved = spots.first()?.answer
  live is_allowed = @saved?.decision is some(:allow(_))
  live is_refused = @saved?.decision is some(:refuse)
  var opened: Reply? = none

  // A note about gates makes no sense on a refusal, so a change of mind starts afresh.
  fn open(is_same_mind: Bool, decision: Decision) {
    @opened = if is_same_mind and @saved is some(answer) {
      Reply { decision: answer.decision, note: answer.note }
    } else {
      Reply { decision }
    }
  }

  <div class="row" role="group" aria-label={locale.list(spots.map(spot => spot.place))}>
    <button on.click={open(@is_allowed, :allow([request.period]))}>
      if @is_allowed { {say(:change_dates)} } else { {say(:allow(spots.size))} }
    </button>
    <button on.click={open(@is_refused, :refuse)}>
      if @is_refused { {say(:change_note)} } else { {say(:refuse(spots.size))} }
    </button>
  </div>
  if @opened is some(start) {
    <AnswerDialog
      spots={spots}
      request={request}
      start={start}
      on.send={
        await Server.land.answer(@deciding.seen, @terms.seen, value)
        toasts.show(say(:saved), kind: :success)
      }
      on.close={@opened = none}
    />
  }
}

// This covers the survey's card, so it repeats the terms, which may change while it's open.
view AnswerDialog(spots: List<OwnSpot>, request: Request, start: Reply, on.send: Reply, on.close) {
  // allow(unchecked-edit): the answer is sent with a `Seen` of the one that it replaces.
  var draft = Draft.of(start)
  live is_refusal = start.decision is :refuse
  live title = if @is_refusal { say(:refuse_title(spots.size)) } else { say(:allow_title) }

  <FormDialog label={@title} on.close={on.close()}>
    <form
      edits={edit @draft}
      key={start.decision is :refuse}
      on.submit={
        await on.send(form)
        on.close()
      }
    >
      <hgroup>
        <h2>{@title}</h2>
        for spot in spots {
          <p>"{spot.place} · {words.position(spot.distance, request.start_name)}"</p>
        }
      </hgroup>
      if not request.purpose.is_blank() { <p class="typed">{request.purpose}</p> }
      if @is_refusal {
        <label>{say(:refusal_note)}<textarea value={edit @draft.note}></textarea></label>
        <FormButtons label={say(:send_refusal)} on.cancel={on.close()}/>
      } else {
        <DatesFields dates={edit @draft.decision.allow} needed={request.period}/>
        <label>
          {say(:access_note)}
          <textarea placeholder={say(:access_example)} value={edit @draft.note}></textarea>
        </label>
        <FormButtons label={say(:send_permission)} on.cancel={on.close()}/>
      }
    </form>
  </FormDialog>
}

view DatesFields(edit dates: Draft<Dates>, needed: Period) {
  for i, _ in @dates key i {
    <div class="dates">
      <PeriodFields period={edit @dates[i]}/>
      if @dates.size > 1 {
        // The next row takes this one's place, and would get the second half of a double click.
        <button
          type="button"
          class="icon ghost"
          aria-label={say(:remove_dates)}
          on.click={if event.click_count <= 1 { _ = @dates.remove(i) }}
        >
          <Icon name={icons.x}/>
        </button>
      }
    </div>
  }
  if @dates.size < max_periods {
    <button type="button" class="link" on.click={_ = @dates.add()}>{say(:more_dates)}</button>
  }
  if covers(@dates.filter_map(it => it.value()), needed) {
    <p class="alert success" role="status">{say(:covered)}</p>
  } else {
    <p class="alert warning" role="status">{say(:not_covered(words.dates(needed)))}</p>
  }
}
