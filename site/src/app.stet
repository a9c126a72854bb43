// The Relief Radio Message Desk. The rules are in rules/, and what's saved is in state.stet.
import icons { Icon }
import widgets/dialog
import widgets/tabs
import widgets/toasts
import widgets/tooltips
import ./backups
import ./board { Board }
import ./cancel_dialog
import ./card
import ./desk_dialog { DeskDialog }
import ./editor { Editor }
import ./format
import ./give_up
import ./help { Help }
import ./keys
import ./log_table { LogTable }
import ./message_list { MessageList }
import ./message_sheet { MessageSheet }
import ./next_contact { NextContact }
import ./notices { Notices, Welcome }
import ./on_air { OnAirConsole }
import ./panels
import ./rules/desk { Desk }
import ./rules/example { practice_desk }
import ./state
import ./station_dialog { StationDialog }
import ./tally { Tally }
import ./timetable
import ./wording_dialog { WordingDialog }

// The desk is never replaced without a yes from the operator.
claim before state.replace_desk(_, _) { dialog.confirm returned true }
claim never uses state.replace_desk except [desk_dialog.offer_to_start, backups.offer_to_restore]

// The only other way to write to storage is by a change that takes nothing back.
claim never uses Storage.set except [state.save_change, state.replace_desk]

// Each change to a message is made only by the function that's meant for it.
claim never uses Desk.draft except [state.write, practice_desk]
claim never uses Desk.set_discarded except [state.set_discarded]
claim never uses Desk.release except [state.write, state.revise, state.release, practice_desk]
claim never uses Desk.revise except [state.revise, practice_desk]
claim never uses Desk.cancel except [state.cancel]
claim never uses Desk.send except [state.send, practice_desk]
claim never uses Desk.record_replaced except [state.record_replaced]
claim never uses Desk.give_up except [state.give_up]
claim never uses Desk.queue_again except [state.queue_again]

claim never uses Desk.answer except [
  state.acknowledge,
  state.repeat_from_board,
  state.repeat_on_air,
  practice_desk,
]

// Only the controls that say so can cancel, send, answer, give up or queue again. Signing off, for
// one, does none of them.
claim never uses state.cancel except [cancel_dialog.CancelDialog]

claim never uses state.send except [
  card.Moves,
  WordingDialog,
  on_air.UpNext,
  on_air.RunningOrder,
  keys.read_next,
]

claim never uses state.record_replaced except [WordingDialog]
claim never uses state.give_up except [give_up.GiveUp]
claim never uses state.queue_again except [message_sheet.Trail]
claim never uses state.repeat_from_board except [card.Moves]
claim never uses state.repeat_on_air except [on_air.Reading, keys.press]

claim never uses state.acknowledge except [
  card.Moves,
  on_air.Reading,
  on_air.LateAnswer,
  keys.press,
]

table Screen | label: Str {
  board      | "Board"
  messages   | "Messages"
  log        | "Log"
}

var screen = Screen.board

view Page() {
  <div class="desk" on.keydown={keys.press(event)}>
    <header class="masthead dark">
      <h1><Icon name={icons.radio_tower}/>"Relief Radio " <span>"Message Desk"</span></h1>
      <p class="clock wide-only">"{format.clock(timetable.now)} UTC"</p>
      <button class="ghost" on.click={panels.show_help()}>"Help"</button>
      <button class="ghost" on.click={panels.show_desk()}>"Your desk"</button>
      <button class="primary" disabled={not state.can_write} on.click={panels.write_message()}>
        <Icon name={icons.plus}/>"New message"
      </button>
    </header>
    <main>
      <Notices/>
      if state.desk.contact is some(contact) {
        <OnAirConsole contact={contact}/>
      } else if timetable.next_lane is some(lane) {
        <NextContact lane={lane}/>
      } else {
        <Welcome/>
      }
      if not state.desk.stations.is_empty() { <Workspace/> }
    </main>
    if panels.message is some(number) and panels.editor is none { <MessageSheet number={number}/> }
    if panels.editor is some(job) { <Editor job={job}/> }
    match panels.station {
      some(:add) => <StationDialog id={none}/>
      some(:change(id)) => <StationDialog id={id}/>
      none => {}
    }
    if panels.question is some(asked) { <WordingDialog card={asked}/> }
    if panels.shows_desk { <DeskDialog/> }
    if panels.shows_help { <Help/> }
    <dialog.ConfirmDialog/>
    <tooltips.Tooltips/>
    <toasts.ToastList/>
  </div>
}

view Workspace() {
  <div class="switcher">
    <tabs.Tabs
      id="screens"
      aria-label="Screens"
      items={Screen.all}
      selected={@screen}
      on.select={@screen = value}
    >
      view label(choice) { {choice.label} }
    </tabs.Tabs>
    <Tally/>
  </div>
  <tabs.Panel id="screens" class="screen">
    match @screen {
      :board => <Board/>
      :messages => <div class="sheet-of-paper"><MessageList/></div>
      :log => <div class="sheet-of-paper"><LogTable/></div>
    }
  </tabs.Panel>
}
