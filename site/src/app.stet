// The Relief Radio Message Desk. The rules are in rules/, and what's saved is in state.stet.
import icons { Icon }
import widgets/toasts
import ./board { Board }

view Page() {
  <div class="desk">
    <header class="masthead dark">
      <h1><Icon name={icons.radio_tower}/>"Relief Radio " <span>"Message Desk"</span></h1>
    </header>
    <main>
      <Board/>
    </main>
    <toasts.ToastList/>
  </div>
}
