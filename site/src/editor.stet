// The form for writing a message, editing a draft, or correcting a message that has been queued.
import widgets/dialog
import widgets/toasts
import ./changes { Effects, WordingChange }
import ./editor_fields { Fields }
import ./leaving { AskBeforeLeaving, may_discard_typing }
import ./panels { Job }
import ./rules/desk { Desk }
import ./rules/entries { Entries }
import ./rules/message { Message }
import ./state
import ./timetable

// The message that the editor is working on, as the desk has it now. Another tab may change it.
data Subject {
  number: Int,
  title: Text,
  at_first: Entries = Entries {},
  saved: Message? = none,
  is_correction: Bool = false,
  is_outdated: Bool = false,
}

fn subject_of(job: Job, desk: Desk) -> Subject {
  :revise(number, seen) = job
    else return Subject { number: desk.messages.size + 1, title: "New message" }

  saved = desk.message(number)
  is_correction = seen.phase == :released
  Subject {
    number,
    title: if is_correction { "Correct #{number}" } else { "Edit draft #{number}" },
    at_first: Entries.from_message(seen),
    saved,
    is_correction,
    is_outdated: saved is some(latest) and not latest.reads_like(seen),
  }
}

fn Subject.notice(self, releases: Bool) -> Text {
  if @is_correction { return "#{@number} is corrected." }
  if releases { "#{@number} is queued." } else { "#{@number} is saved as a draft." }
}

pub view Editor(job: Job) {
  live subject = subject_of(job, state.desk)
  var entries = @subject.at_first
  var has_tried = false
  live preview = @entries.preview(@subject.saved)
  live is_unchanged = @entries.says_the_same_as(@subject.at_first, timetable.now)

  fn save(releases: Bool) {
    @has_tried = true
    form = @entries.form(Clock.now()) else return
    notice = @subject.notice(releases)  // Saving a new message moves the number on.
    is_saved = match job {
      :write => state.write(form, releases)
      :revise(number, seen) => state.revise(number, seen, form, releases)
    }

    if not is_saved { return }
    toasts.show(notice)
    panels.close_editor()
    panels.close_message()
  }

  fn go_on_from(latest: Message) {
    @entries = @entries.merged_with(@subject.at_first, Entries.from_message(latest))
    panels.revise_message(@subject.number)
  }

  action leave() {
    skip if running

    if @is_unchanged or await may_discard_typing() { panels.close_editor() }
  }

  Subject { number, title, at_first, saved, is_correction, is_outdated } = @subject

  if not @is_unchanged { <AskBeforeLeaving/> }
  <dialog.Dialog
    class="editor"
    class.correcting={is_correction}
    aria-label={title}
    on.close={leave()}
  >
    <form on.submit={save(false)}>
      <h2>{title}</h2>
      if is_outdated and saved is some(latest) {
        <ChangedElsewhere latest={latest} on.go_on={go_on_from(latest)}/>
      }
      <div class="parts">
        <div class="stack">
          <Fields
            entries={edit @entries}
            number={number}
            preview={@preview}
            addressed={at_first.to}
          />
        </div>
        if is_correction and saved is some(before) {
          <Outcome
            number={number}
            before={before}
            after={if @is_unchanged { none } else { @preview }}
          />
        }
      </div>
      if @has_tried and @entries.problem() is some(problem) {
        <p class="alert danger" role="alert">{problem}</p>
      }
      <footer>
        <button type="button" class="ghost" on.click={leave()}>"Close"</button>
        if is_correction {
          <button class="primary" disabled={@is_unchanged or is_outdated}>
            "Issue correction"
          </button>
        } else {
          <button disabled={is_outdated}>"Save draft"</button>
          <button type="button" class="primary" disabled={is_outdated} on.click={save(true)}>
            "Queue message"
          </button>
        }
      </footer>
    </form>
  </dialog.Dialog>
}

view Outcome(number: Int, before: Message, after: Message?) {
  <aside class="outcome">
    <h3 class="eyebrow">"What this will do"</h3>
    if after is some(changed) {
      if before.wording() != changed.wording() {
        <WordingChange before={before.wording()} after={changed.wording()}/>
      }
      <Effects number={number} before={before} after={changed}/>
    } else {
      <p class="muted">"Change the message to see which stations have to be told."</p>
    }
  </aside>
}

view ChangedElsewhere(latest: Message, on.go_on) {
  <div class="alert warning" role="alert">
    if latest.phase is :canceled | :discarded {
      <p>"This message has been {latest.phase.name} in another tab."</p>
    } else {
      <p>
        "This message has been changed in another tab. It now reads: “"
        <bdi>{latest.wording().text}</bdi>"”"
      </p>
      <button type="button" class="small" on.click={on.go_on()}>"Go on with mine"</button>
    }
  </div>
}
