/* This lifts it above the button that covers the whole card. */
button { position: relative; flex: none; align-self: start; padding-inline: 0.45rem; font-size: 0.82rem }
