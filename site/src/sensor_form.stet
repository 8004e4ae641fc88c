// Recording a sensor as laid, and as collected.
import calls
import messages
import widgets/dialog
import widgets/toasts
import ../../share/laying { Task }
import ../../share/sensor { Obstacle, Sensor, Serial }
import ../../share/spot { LineSpot }
import ../../src/sensors
import ./forms { FormButtons, FormDialog }
import ./layout { Field }
import ./task
import ./words

table Say                     | text: Literal? {
  lay                         | `Lay a sensor`
  lay_at(distance: Text)      | `Lay a sensor at {distance}`
  serial                      | `Serial`
  record                      | `Record as laid today`
  no_permission               | `There's no permission to lay a sensor here`
  only_if_laid(reason: Text)  | `{reason} Nothing has been saved. Only record this sensor if it's already in the ground.`
  already_laid                | `It's already in the ground`
  laid(serial: Text)          | `{serial} is recorded as laid.`
  collect_question(serial: Text, distance: Text) | `Has {serial} been taken out of the ground at {distance}?`
  collect                     | `Record as collected`
  collect_at(distance: Text)  | `Record as collected at {distance}`
  was_collected(serial: Text) | `{serial} is recorded as collected.`
}

Say is translated

// `wanted` is none for an empty spot that isn't usable.
pub view SensorButton(survey_id: Text, distance: Int, wanted: Task?, on.lay) {
  if wanted is some(:collect(in_ground, _)) {
    <CollectButton survey_id={survey_id} in_ground={in_ground}/>
  } else {
    <button aria-label={say(:lay_at(words.meters(distance)))} on.click={on.lay()}>
      {say(:lay)}
    </button>
  }
}

view CollectButton(survey_id: Text, in_ground: Sensor) {
  live decision = calls.deciding_on(in_ground)
  live distance = words.meters(in_ground.distance)

  fn collect() {
    if await dialog.confirm(
      say(:collect_question(in_ground.serial, @distance)),
      accept: say(:collect),
    ) {
      serial = copy in_ground.serial
      await Server.sensors.collect(survey_id, @decision.seen)
      toasts.show(say(:was_collected(serial)), kind: :success)
    }
  }

  <button aria-label={say(:collect_at(@distance))} on.click={await collect()}>
    {say(:collect)}
  </button>
}

// `spot` is as it was when this opened, since that's where the crew is standing.
pub view LayDialog(spot: LineSpot, on.close) {
  live title = say(:lay_at(words.meters(spot.distance)))

  fn save(serial: Serial) {
    var confirmed: Obstacle? = none
    loop {
      obstacle = await Server.sensors.lay(spot.id, spot.distance, serial, confirmed) else break
      detail = say(:only_if_laid(task.reason(obstacle)))
      if not await dialog.confirm(
        say(:no_permission),
        detail,
        accept: say(:already_laid),
        is_destructive: true,
      ) {
        return
      }

      confirmed = obstacle
    }

    toasts.show(say(:laid(serial.trim())), kind: :success)
    on.close()
  }

  <FormDialog label={@title} on.close={on.close()}>
    <form key={spot.id} on.submit={await save(form)}>
      <hgroup><h2>{@title}</h2><p>"{spot.place} · {spot.owner_name}"</p></hgroup>
      <Field
        label={say(:serial)}
        name="serial"
        autocomplete="off"
        autocapitalize="characters"
        spellcheck="false"
        required
      />
      <FormButtons label={say(:record)} on.cancel={on.close()}/>
    </form>
  </FormDialog>
}
