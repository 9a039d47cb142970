// The course's name and time zone.
import editing { Draft }
import locale
import text_search
import widgets/combobox
import widgets/toasts
import ../../src/course
import ./layout { Shell }
import ./parts { Field, Heading }

view CourseScreen() at "/course" in Shell {
  live settings = await Server.course.settings()
  live zones = await Server.course.zones()
  var draft = Draft.of(@settings)
  live matches =
    @zones.filter(zone => text_search.contains(zone, @draft.zone.text().replace(" ", "_")))

  <Heading
    title="Course settings"
    lead="Gaps are counted in calendar days, in the course's time zone."
  />
  <form
    class="card short-form"
    edits={edit @draft}
    key={1}
    on.submit={
      await Server.course.update(form)
      toasts.show("The settings are saved.", kind: :success)
    }
  >
    <Field label="Course name" value={edit @draft.name} required/>
    <div>
      <label for="zone">"Time zone"</label>
      <combobox.Combobox
        id="zone"
        placeholder="Type a city"
        text={@draft.zone.text()}
        options={@matches}
        mode={:auto_highlight}
        no_options="Try the nearest large city."
        on.input={@draft.zone.set(value)}
        on.pick={@draft.zone.set(value)}
      >
        view row(zone) { {zone} }
      </combobox.Combobox>
    </div>
    if @draft.zone.text() != @settings.zone {
      <p class="alert" role="status">
        "Any observations so far will be dated in the new zone. Where two passes are close to their gap, that can give a confirmation or take one away."
      </p>
    }
    <footer>
      if locale.zone_name() is some(here) and @zones.has(here) and @draft.zone.text() != here {
        <button type="button" on.click={@draft.zone.set(here)}>"Use {here}"</button>
      }
      <button class="primary">"Save"</button>
    </footer>
  </form>
}
