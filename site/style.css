@import "stet/look";

@palette { color: #17665f }

/* Each view's own styles are beside it in src/. These are the ones that several views share. */
:root {
  --font-size: 15px;
  --radius: 7px;
  --mono: ui-monospace, "SF Mono", "Cascadia Mono", Menlo, Consolas, "Liberation Mono", monospace;
  --paper: light-dark(#f3efe6, #0b0f0f);
  --console: #11201f;
  --lamp: #ffc35c;
  --chase: light-dark(#6b35c4, #c3a4ff);
  --gutter: clamp(0.75rem, 2vw, 1.75rem);
}

html, body { background: var(--paper) }
h1, h2, h3, h4, p { margin: 0 }

[data-urgency="emergency"] { --urgency: light-dark(#c22219, #ff8577) }
[data-urgency="priority"] { --urgency: light-dark(#a35800, #ffb84d) }
[data-urgency="welfare"] { --urgency: light-dark(#14689f, #78c2f5) }
[data-urgency="routine"] { --urgency: light-dark(#5d6663, #a9b5b1) }

[data-mark="at_risk"] { --lateness: light-dark(#a35800, #ffb84d) }
[data-mark="overdue"] { --lateness: light-dark(#c22219, #ff8577) }

.call-sign {
  font-family: var(--mono);
  font-weight: 700;
  letter-spacing: 0.07em;
  text-transform: uppercase;
  text-align: left;
  unicode-bidi: plaintext;
  overflow-wrap: anywhere;
}

.serial { font-family: var(--mono); font-weight: 700 }

.eyebrow {
  font-size: 0.72rem;
  font-weight: 700;
  letter-spacing: 0.1em;
  text-transform: uppercase;
  color: var(--muted-foreground);
}

/* The console is dark in either scheme, and its controls take its tint. */
.console, .masthead {
  --secondary: #243937;
  --accent: #2f4a47;
  --muted: #1a2c2a;
  --card: var(--console);
  --muted-foreground: #9db3b0;
}

.console .primary { background: var(--lamp); color: var(--console); font-weight: 600 }
.console .primary:hover { background: #ffd68f }

.console {
  padding: 1rem 1.25rem;
  border: 1px solid #ffffff14;
  border-radius: 12px;
  background: var(--console);
}

.console header { display: flex; align-items: start; justify-content: space-between; gap: 1rem }

.console h2 {
  display: flex;
  flex-wrap: wrap;
  align-items: baseline;
  column-gap: 0.6rem;
  font-size: 1.9rem;
}

.console h2 small {
  font-size: 0.95rem;
  font-weight: 400;
  letter-spacing: 0;
  color: var(--muted-foreground);
}

.countdown { display: grid; justify-items: end; white-space: nowrap }

.countdown b {
  font: 700 2.1rem/1.15 var(--mono);
  color: var(--lamp);
  text-shadow: 0 0 1rem #ffc35c55;
}

/* A message is one paragraph, so the comparison's count of paragraphs says nothing. */
.wording-change > :first-child { display: none }
