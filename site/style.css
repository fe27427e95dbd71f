@import "stet/look";

@palette { color: #5a6fe0 }

:root {
  --font-size: 0.9375rem;
  --radius: 10px;
  --font-heading: "Iowan Old Style", "Palatino Linotype", Palatino, Georgia, "Liberation Serif", serif;
  --font-letters: "Avenir Next", Futura, "Segoe UI", "Liberation Sans", sans-serif;
  --bar-height: 3.1rem;
  --night: #070b22;
  --street: #05071a;
  --stone: #1b2247;
  --stone-edge: #323c72;
  --lamp: #ffd479;
  --mint: #86f0c3;
  --moonlight: #e9edff;
  --mist: #aab3dc;
}

/* Stet's look has gray fields and dialogs. These are the night's own blues. */
.page {
  --background: #0d1333;
  --card: #111842;
  --popover: #111842;
  --secondary: #252d5e;
  --muted: #252d5e;
  --accent: #2d3670;
  --muted-foreground: var(--mist);
}

body { background: var(--night) }

.page {
  position: relative;
  isolation: isolate;
  display: grid;
  grid-template: auto 1fr / minmax(0, 1fr);
  min-height: 100dvh;
  overflow: clip;
  color: var(--moonlight);
  background: linear-gradient(var(--night), #121a48 55%, #2c2d68);
}

h1, h2, p { margin: 0 }
h1, h2 { font-family: var(--font-heading); font-weight: 500; letter-spacing: 0 }

.eyebrow {
  color: var(--lamp);
  font-size: 0.75rem;
  font-weight: 600;
  letter-spacing: 0.14em;
  text-transform: uppercase;
}

.panel {
  padding: 1rem;
  border: 1px solid #ffffff1f;
  border-radius: 14px;
  background: #0b1030e6;
}

/* At the foot of a phone's screen, a toast would cover the switches. */
.toasts { --toasts-inset: 0.25rem 1rem auto auto }

/* A notice has no use for its toast's blank button, or for the key that leads there. */
.toast > :is(button:empty, kbd) { display: none }

:is(button, .button).primary { color: #2b1c00; background: var(--lamp) }
:is(button, .button).primary:hover { background: #ffe2a3 }

/* A circuit always shows its number too, since twelve colors are hard to tell apart. */
.circuit-1 { --wire: #ff7d7d }
.circuit-2 { --wire: #5cc8ff }
.circuit-3 { --wire: #8fe36b }
.circuit-4 { --wire: #d99bff }
.circuit-5 { --wire: #ff9f43 }
.circuit-6 { --wire: #3fe0cf }
.circuit-7 { --wire: #ff8fd0 }
.circuit-8 { --wire: #f2f2f2 }
.circuit-9 { --wire: #8e9bff }
.circuit-10 { --wire: #e8e84a }
.circuit-11 { --wire: #c9a184 }
.circuit-12 { --wire: #8fb3a8 }
