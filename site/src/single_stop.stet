// For a form that both edits a draft and sends a Seen. Reading the form as an Edit stops a press
// over someone else's change, and so does the Seen, which would make two stops. So its submit reads
// only what was typed, and passes that to `save`. It's read as an Edit only in `AfterStop`.
import calls { CallError, Edit }

pub helper single_stop<T: Copy + Owned + Equal>(saved: T) {
  var known = saved  // as it was when the form opened, or when it was last stopped
  var stop: CallError? = none

  pub fn save(typed: T, send: fn(Edit<T>) fails CallError) {
    await send(Edit.of(@known, typed)) catch refusal {
      if refusal.code == "changed_elsewhere" { @stop = refusal }
      fail refusal
    }
  }

  // From here on, the person counts as knowing what's saved.
  pub fn take_stop() -> CallError? {
    @known = saved
    @stop.take()
  }

  // A draft takes in a change only once its form has stopped waiting.
  task follow_stop {
    run while @stop is not none

    await next_draw()
    Window.click_match("#after-stop", 0)
  }
}

// Draw this in the form. Its `on.click` runs after each stop, and has to call `take_stop`, read
// `form` as an Edit, which marks the fields that have changed, and then fail with that stop. It's a
// button because only an element's own handler can read `form`.
pub view AfterStop(...button) {
  <button type="button" id="after-stop" hidden ...>"Mark changes"</button>
}
