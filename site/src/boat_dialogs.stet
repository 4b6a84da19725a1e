// The forms that register a boat and change one.
import editing { Draft }
import text_search
import widgets/combobox { MultiSelect, Option }
import widgets/dialog { AlertDialog }
import ../../src/fleet { Details, Registration }
import ../../src/people { Person }
import ./layout { Field }

pub view NewBoatDialog(everyone: [Person], on.close) {
  var draft = Draft<Details>.blank()

  <AlertDialog aria-label="New boat" on.close={on.close()}>
    <form
      edits={edit @draft}
      key={1}
      on.submit={
        _ = await Server.fleet.register(form)
        on.close()
      }
    >
      <h2>"New boat"</h2>
      <BoatFields boat={edit @draft} everyone={everyone}/>
      <footer>
        <button type="button" on.click={on.close()}>"Cancel"</button>
        <button class="primary">"Register"</button>
      </footer>
    </form>
  </AlertDialog>
}

pub view EditBoatDialog(boat: Registration, everyone: [Person], on.close) {
  var draft = Draft.of(boat.details)

  <AlertDialog aria-label="Edit boat" on.close={on.close()}>
    <form
      edits={edit @draft}
      key={boat.id}
      on.submit={
        await Server.fleet.update(boat.id, form)
        on.close()
      }
    >
      <h2>"Edit {boat.details.name}"</h2>
      <BoatFields boat={edit @draft} everyone={everyone}/>
      <div class="stack tight">
        <label>
          <input type="checkbox" role="switch" checked={edit @draft.is_retired}/>"Retire this boat"
        </label>
        <small class="muted">
          "It leaves the board once it's in port, owes nothing and has no trip in doubt. Its logbook is kept."
        </small>
      </div>
      <footer>
        <button type="button" on.click={on.close()}>"Cancel"</button>
        <button class="primary">"Save"</button>
      </footer>
    </form>
  </AlertDialog>
}

view BoatFields(edit boat: Draft<Details>, everyone: [Person]) {
  var search = ""
  live chosen = (@boat.skipper_ids.value() else []).map(id => option_for(id, everyone))
  live offered = everyone
    .filter(person => not person.is_disabled)
    .map(option_of)
    .filter(option => text_search.contains(option.label, @search))

  <Field label="Boat's name" value={edit @boat.name} required autofocus/>
  <div class="field-pair">
    <Field label="Mark on the bow" value={edit @boat.mark} placeholder="GK 12" required/>
    <Field label="Sails from" value={edit @boat.home_port} required/>
  </div>
  <div class="stack tight">
    <label for="skippers">"Who reports for it"</label>
    <MultiSelect
      id="skippers"
      placeholder="Find a skipper"
      chosen={@chosen}
      options={@offered}
      on.search={@search = value}
      on.change={@boat.skipper_ids.set(value.map(option => option.value))}
    />
  </div>
}

// People choose their own names, so the clerk is shown the address too, which has been confirmed.
fn option_of(person: Person) -> Option {
  Option { value: person.id, label: "{person.name} ({person.email})" }
}

fn option_for(id: Str, everyone: [Person]) -> Option {
  person = everyone.first_where(it => it.id == id)
    else return Option { value: id, label: "A deleted account" }
  option_of(person)
}
