// The form for writing a message, editing a draft, or correcting a message that has been queued.
import widgets/dialog
import widgets/toasts
import ./changes { Effects, WordingChange }
import ./editor_fields { Fields }
import ./leaving { AskBeforeLeaving, may_discard_typing }
import ./panels { Job }
import ./rules/entries { Entries }
import ./rules/message { Form, Message }
import ./state
import ./timetable

// The message as it would be once it's saved. It's none if the message can no longer be changed.
fn preview_of(saved: Message?, form: Form) -> Message? {
  var message = copy (saved else return Message.draft(form, Moment.epoch()))
  message.revise(form) catch _ { return none }
  message
}

pub view Editor(job: Job) {
  live at_first = if job is :revise(_, seen) { Entries.from_message(seen) } else { Entries {} }
  var entries = @at_first
  var has_tried = false

  live number = if job is :revise(known, _) { known } else { state.desk.messages.size + 1 }
  live saved: Message? = state.desk.message(@number)
  live filled_in = @entries.form(timetable.now)

  // The preview shows no deadline, so it needn't go while one is half typed.
  live undated = Entries { ..@entries, needed_by: :typed("") }.form(timetable.now)
  live preview = if @undated is some(form) { preview_of(@saved, form) } else { none }
  live is_correction = job is :revise(_, seen) and seen.phase == :released
  live is_outdated =
    job is :revise(_, seen) and @saved is some(latest) and not latest.reads_like(seen)
  live is_unchanged =
    @entries == @at_first or @filled_in is some(form) and @at_first.form(timetable.now) == form
  live title = match job {
    :write => "New message"
    else => if @is_correction { "Correct #{@number}" } else { "Edit draft #{@number}" }
  }

  fn save(releases: Bool) {
    @has_tried = true
    form = @entries.form(Clock.now()) else return
    outcome = if @is_correction {
      "corrected"
    } else if releases {
      "queued"
    } else {
      "saved as a draft"
    }

    notice = "#{@number} is {outcome}."
    is_saved = match job {
      :write => state.write(form, releases)
      :revise(known, seen) => state.revise(known, seen, form, releases)
    }

    if not is_saved { return }
    toasts.show(notice)
    panels.close_editor()
    panels.close_message()
  }

  fn go_on_from(latest: Message) {
    @entries = @entries.merged_with(@at_first, Entries.from_message(latest))
    panels.revise_message(@number)
  }

  action leave() {
    skip if running

    if @is_unchanged or await may_discard_typing() { panels.close_editor() }
  }

  if not @is_unchanged { <AskBeforeLeaving/> }
  <dialog.Dialog
    class="editor"
    class.correcting={@is_correction}
    aria-label={@title}
    on.close={leave()}
  >
    <form on.submit={save(false)}>
      <h2>{@title}</h2>
      if @is_outdated and @saved is some(latest) {
        <ChangedElsewhere latest={latest} on.go_on={go_on_from(latest)}/>
      }
      <div class="parts">
        <div class="stack">
          <Fields
            entries={edit @entries}
            number={@number}
            preview={@preview}
            addressed={@at_first.to}
          />
        </div>
        if @is_correction and @saved is some(before) {
          <Outcome
            number={@number}
            before={before}
            after={if @is_unchanged { none } else { @preview }}
          />
        }
      </div>
      if @has_tried and @entries.problem() is some(problem) {
        <p class="alert danger" role="alert">{problem}</p>
      }
      <footer>
        <button type="button" class="ghost" on.click={leave()}>"Close"</button>
        if @is_correction {
          <button class="primary" disabled={@is_unchanged or @is_outdated}>
            "Issue correction"
          </button>
        } else {
          <button disabled={@is_outdated}>"Save draft"</button>
          <button type="button" class="primary" disabled={@is_outdated} on.click={save(true)}>
            "Queue message"
          </button>
        }
      </footer>
    </form>
  </dialog.Dialog>
}

view Outcome(number: Int, before: Message, after: Message?) {
  <aside class="outcome">
    <h3 class="eyebrow">"What this will do"</h3>
    if after is some(changed) {
      if before.wording() != changed.wording() {
        <WordingChange before={before.wording()} after={changed.wording()}/>
      }
      <Effects number={number} before={before} after={changed}/>
    } else {
      <p class="muted">"Change the message to see which stations have to be told."</p>
    }
  </aside>
}

view ChangedElsewhere(latest: Message, on.go_on) {
  <div class="alert warning" role="alert">
    if latest.phase is :canceled | :discarded {
      <p>"This message has been {latest.phase.name} in another tab."</p>
    } else {
      <p>
        "This message has been changed in another tab. It now reads: “"
        <bdi>{latest.wording().text}</bdi>"”"
      </p>
      <button type="button" class="small" on.click={on.go_on()}>"Go on with mine"</button>
    }
  </div>
}
