// A field for a time in UTC. It's plain text, since the browser's own field for times may have AM
// and PM, which would turn 1230 into 00:30.
import browser

pub view TimeField(text: Str, on.type: Text, ...input) {
  <input
    inputmode="numeric"
    autocomplete="off"
    placeholder="HH:MM"
    value={text}
    on.input={on.type(value)}
    on.focus={select_all(event.handle)}
    ...
  />
}

// What's typed next replaces the time that's there.
fn select_all(handle: EventHandle) {
  if browser.event_of(handle)?.target?.as<HTMLInputElement>() is some(field) { field.select() }
}
