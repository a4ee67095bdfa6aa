// The forms in which an officer enters a permit or changes one.
import calls { Edit, Seen }
import editing { Draft }
import locale
import router
import text_search
import widgets/combobox { Combobox, Option, SelectField }
import ../../share/units { Year }
import ../../share/years { Note }
import ../../src/history { Version }
import ../../src/people { Person }
import ../../src/permits { Details }
import ../../src/records { EnteredVolume, Name, PermitNumber }
import ../../src/register { Terms }
import ./form_dialog { FormDialog }
import ./layout { Field }
import ./single_stop { AfterStop, single_stop }
import ./standing_views { TermsEffect }

// Terms as a form holds them. A form quotes any part that someone else has changed, so this has the
// holder's label, and not their id.
data Entry {
  number: PermitNumber,
  holder: Text?,
  place: Name,
  source: Name,
  volume: EnteredVolume,
  first_year: Year,
}

// The address comes first, since people choose their own names, and one can imitate any label.
fn label_of(person: Person) -> Text { "{person.email} ({person.name})" }

fn Entry.of_terms(terms: Terms, people: [Person]) -> Entry {
  Terms { number, holder_id, place, source, volume, first_year } = terms
  holder = people.first_where(person => person.id == holder_id).map(label_of)
  Entry { number, holder, place, source, volume, first_year }
}

fn Entry.terms(self, people: [Person]) -> Terms {
  Entry { number, holder, place, source, volume, first_year } = self
  holder_id = people.first_where(person => label_of(person) == holder)?.id
  Terms { number, holder_id, place, source, volume, first_year }
}

pub view NewPermitDialog(on.close) {
  live people = Server.people.list()
  var draft = Draft<Entry>.blank()

  fn add(entry: Entry) {
    id = await Server.register.add(entry.terms(@people else []))
    router.push("/permits/{id}")
  }

  <FormDialog
    label="New permit"
    confirm="Add permit"
    is_wide
    edits={edit @draft}
    key={1}
    on.submit={await add(form)}
    on.close={on.close()}
  >
    <h2>"New permit"</h2>
    <TermsFields terms={edit @draft} people={@people}/>
  </FormDialog>
}

pub view AmendDialog(permit: Details, terms: Terms, seen: Seen<Version>, on.close) {
  live people = Server.people.list()

  if @people is some(people) {
    <AmendForm permit={permit} terms={terms} people={people} seen={seen} on.close={on.close()}/>
  }
}

// allow(unread): Reading the form as an Edit is all that it takes.
fn mark_changes(change: Edit<Entry>, note: Note?) {}

view AmendForm(permit: Details, terms: Terms, people: List<Person>, seen: Seen<Version>, on.close) {
  live saved = Entry.of_terms(terms, people)
  var draft = Draft.of(@saved)
  live saving = single_stop(terms)

  fn save(typed: Entry, note: Note?) {
    await @saving.save(typed.terms(people), change => {
      await Server.register.amend(permit.summary.id, seen, change, note)
    })
  }

  <FormDialog
    label="Edit permit"
    confirm="Save permit"
    is_wide
    edits={edit @draft}
    key={permit.summary.id}
    on.submit={
      // allow(unchecked-edit): `save` makes the Edit, from the terms that the officer knows of.
      await save(form)
      on.close()
    }
    on.close={on.close()}
  >
    <h2>"Edit permit"</h2>
    <TermsFields terms={edit @draft} people={people}/>
    <Consequences
      permit={permit}
      terms={terms}
      draft={@draft}
      is_sold={@draft.holder.text() != @saved.holder}
    />
    <AfterStop
      on.click={
        stop = @saving.take_stop() else return
        mark_changes(form)
        fail stop
      }
    />
  </FormDialog>
}

// What the edit would do. A new volume also gets a field for its reason.
view Consequences(permit: Details, terms: Terms, draft: Draft<Entry>, is_sold: Bool) {
  if permit.notice is some(notice) and is_sold {
    last_day = locale.date(notice.served.last_day_if_sold(permit.today), :long)
    <p class="alert">
      "The open notice goes with the permit. The new holder gets its whole time to answer, until {last_day}."
    </p>
  }
  if draft.volume.value() != terms.volume and permit.notice is not none {
    <p class="alert warning">"The volume can't be edited while a notice is open."</p>
  } else if draft.volume.value() != terms.volume {
    <Field label="Why the volume is corrected" name="note" required/>
  }
  if draft.volume.value() is some(volume)
      and draft.first_year.value() is some(first_year)
      and (volume != terms.volume or first_year != terms.first_year) {
    <TermsEffect
      before={permit.summary.standing}
      after={permit.years.starting_in(first_year).standing(volume)}
    />
  }
}

view TermsFields(edit terms: Draft<Entry>, people: [Person]?) {
  <div class="field-pairs">
    <Field label="Permit number" value={edit @terms.number} required autofocus/>
    <HolderField holder={edit @terms.holder} people={people}/>
    <Field label="Place of use" value={edit @terms.place} required/>
    <SourceField terms={edit @terms}/>
    <Field label="Acre-feet a year" inputmode="decimal" value={edit @terms.volume} required/>
    <Field
      label="First year on record"
      inputmode="numeric"
      value={edit @terms.first_year}
      required
    />
  </div>
  <p class="muted">
    "Years are counted from the first on record. One that has no report counts as no use."
  </p>
}

fn option_for(person: Person) -> Option {
  Option { value: label_of(person), label: label_of(person) }
}

view HolderField(edit holder: Draft<Text?>, people: [Person]?) {
  var search = ""
  live options = people.map(everyone => {
    everyone
      .filter(person => not person.is_disabled)
      .map(option_for)
      .filter(option => text_search.contains(option.label, @search))
  })

  live chosen = (people else []).first_where(person => label_of(person) == @holder.text())

  <div>
    <label>
      "Holder"
      <SelectField
        value={edit @holder}
        options={@options}
        saved={@chosen.map(option_for)}
        no_options="Nobody matches. Invite them under People."
        on.search={@search = value}
        required
      />
    </label>
  </div>
}

view SourceField(edit terms: Draft<Entry>) {
  live known = Server.register.sources()
  live typed = @terms.source.text()

  <div>
    <label>
      "River or creek"
      <Combobox
        text={@typed}
        options={(@known else []).filter(source => text_search.contains(source, @typed))}
        form-part={edit @terms.source}
        on.input={editing.enter(edit @terms.source, value)}
        on.pick={editing.enter(edit @terms.source, value)}
        required
      >
        view row(source) { {source} }
      </Combobox>
    </label>
  </div>
}
