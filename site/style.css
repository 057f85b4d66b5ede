@import "stet/look";
@palette { color: #ffd27a; gray: cool }

:root { --gold: #ffd27a; --pale: #e4f0ff; --faint: #b4cdee; --backing: #071433d9; --radius: 0.7rem }
html, body { margin: 0; height: 100%; overflow: hidden; background: #0d2552 }
main { color: var(--pale); user-select: none; -webkit-user-select: none }
canvas { position: fixed; inset: 0; width: 100%; height: 100%; touch-action: none; cursor: crosshair }
canvas.pannable { cursor: ew-resize }

/* This lies just under the bedrock's line, whose height is set by the camera in framing.stet. */
.pan-help {
  --foreground: max(15.48dvh, 40dvh - 33.05vw);
  position: fixed; inset: calc(100% - var(--foreground)) 0 auto; height: clamp(0.8rem, 4vh - 0.4rem, 2rem); margin: 0;
  display: flex; align-items: center; justify-content: center; gap: 0.4rem;
  font-size: 0.8rem; line-height: 1; text-shadow: 0 0 4px #06143a, 0 0 8px #06143a; pointer-events: none;
}

/* The keys' mark shows that the picture has the focus, in place of a frame around the whole window. */
canvas:focus-visible { outline: none }
.aim, .aim-help { position: fixed; margin: 0; translate: -50% -50%; pointer-events: none }
.aim { width: 0.9rem; height: 0.9rem; border: 2px solid white; border-radius: 50%; box-shadow: 0 0 0 2px #071433 }
.aim-help { left: 50%; top: 70%; width: max-content; max-width: 90%; padding: 0.2rem 0.7rem; border-radius: var(--radius); background: #071433e0; font-size: 0.85rem; text-align: center }

.alert { position: fixed; inset: 45% auto auto 50%; translate: -50% }

/* Notices lie over the deep snow, clear of the stones that they're about and of the controls. */
.toasts { --toasts-inset: auto 1rem 28% auto }

/* One way to dismiss a notice is enough, and leaves its words more room on a phone. */
.toast kbd, .toast:has(kbd) [aria-label=Dismiss] { display: none }

/* The words lie over the sky, and let presses through to it. */
header {
  position: fixed; inset: 0 0 auto; display: flex; justify-content: space-between; gap: 0.7rem 2rem;
  padding: 1.1rem 1.4rem; pointer-events: none; text-shadow: 0 1px 6px #06143a99;
}
h1, h2 { margin: 0; font-family: "Iowan Old Style", Palatino, Georgia, serif; font-weight: 400; color: inherit }
h1 { font-size: 1.5rem; letter-spacing: 0.01em }
header strong { color: var(--gold) }
header hgroup p { margin: 0.2rem 0 0; max-width: 19rem; font-size: 0.85rem; color: var(--faint) }

/* A storm's cloud and flakes are pale, so the words get a backing, well before those arrive. */
header > * { height: fit-content; border-radius: 0.3rem; transition: background 0.3s, box-shadow 0.3s }
header.stormy > * { background: var(--backing); box-shadow: 0 0 0 0.35rem var(--backing) }

.ledger { flex: none; width: 16.5rem; font-variant-numeric: tabular-nums }
.ledger h2 { font-size: 1.15rem }
.ledger ul { display: flex; justify-content: space-between; margin: 0; padding: 0; list-style: none; font-size: 0.8rem }
.ledger li { margin: 0 }
.shares { display: flex; height: 4px; margin: 0.4rem 0; overflow: hidden; border-radius: 2px }
.shares span { background: currentColor }
.snow { color: white }
.water { color: #74c4ff }
.vapor { color: var(--gold) }

/* These keep to the window's top edge, above the highest place of the sun's ring. */
:root { --button: clamp(1.625rem, 8vh, 2.25rem); --toolbar: calc(5 * var(--button)) }
.toolbar {
  position: fixed; inset: 0.25rem 1.4rem auto auto; display: flex;
  border-radius: var(--radius); outline: 1px solid #9cc4ff26; background: #071433e0;
}
.toolbar button { width: var(--button); height: var(--button); min-width: 0; min-height: 0; padding: 0; color: var(--pale) }
.toolbar button[aria-disabled=true] { opacity: 0.35 }

.dock {
  position: fixed; inset: auto 0 0.6rem; box-sizing: border-box; width: fit-content; max-width: calc(100% - 1rem);
  display: flex; flex-wrap: wrap; justify-content: center; gap: 0.2rem 1.2rem; margin: auto; padding: 0.3rem 0.5rem;
  border: 1px solid #9cc4ff26; border-radius: 1rem; background: #071433e0;
}
.dock [role=group] { display: flex; align-items: center; gap: 0.2rem }
.dock button { color: var(--pale) }
.dock button[aria-pressed=true] { color: #2a1a02; background: var(--gold) }
.dock small { color: inherit; opacity: 0.75; font-variant-numeric: tabular-nums }
.dock .sun { gap: 0.7rem }
.sun > svg { color: var(--gold) }
.sun label { display: flex; align-items: center; gap: 0.45rem; font-size: 0.85rem }
.sun input { width: 5.5rem }

dialog { border-color: #9cc4ff26; background: #0a1a40; color: var(--pale) }
dialog.confirm h2 { margin-bottom: 1rem }
.shelf { width: min(52rem, 100vw - 1rem); max-width: none }
.shelf .top { display: flex; justify-content: space-between; align-items: center }
.shelf ul { display: grid; grid-template-columns: repeat(auto-fill, minmax(14rem, 1fr)); gap: 0.8rem; margin: 0; padding: 0; list-style: none; outline: none }
.shelf li { position: relative; display: grid; margin: 0; border-radius: var(--radius); background: #9cc4ff14 }
.shelf .open { display: grid; grid-template-columns: 100%; gap: 0; padding: 0; border-radius: inherit; text-align: left }
.shelf .open:hover { background: #9cc4ff26 }
.shelf .open svg { width: 100%; height: auto; border-radius: var(--radius) var(--radius) 0 0; background: linear-gradient(#123572, #2f6aa8) }
.shelf .open span { padding: 0 0.7rem; line-height: 2.75rem }
.shelf .ice { stroke: #d3ebff }
.shelf .stones { stroke: #b9763f }
.shelf .dust { stroke: #6b3413 }
.shelf .unsound { margin: 0; padding: 0.7rem 0.7rem 2.75rem; color: var(--gold) }
.shelf .delete { position: absolute; inset: auto 0 0 auto; width: 2.75rem; height: 2.75rem }

@media (max-width: 36rem) {
  header { flex-direction: column; padding: 0.4rem 1rem }
  h1 { margin-right: var(--toolbar); min-height: var(--button); align-content: center; font-size: 1.1rem; line-height: 1.1; text-wrap: balance }
  .toolbar { right: 0.5rem }
  header hgroup p { max-width: none }
  .ledger { width: auto }
}

@media (max-height: 26rem) {
  header { padding: 0.4rem 0.8rem }
  h1 { font-size: 1.1rem }
  .toolbar { top: 0.15rem; right: 0.5rem }
}

/* Each tool's words go under its icon wherever the dock might otherwise need another row. */
@media (max-width: 59rem) {
  .tools button {
    display: grid; grid-template-columns: auto auto; place-content: space-evenly center; gap: 0;
    padding: 0 0.8rem; font-size: 0.85rem; line-height: 1;
  }
  .tools svg { grid-column: span 2; justify-self: center }
  .tools small { margin-left: 0.25rem }
}

/* The dock shrinks wherever it would leave no strip of the foreground to drag. */
@media (max-height: 35rem), (max-width: 22rem),
  (max-width: 53rem) and (max-height: 45rem),
  (max-width: 53rem) and (max-height: 58rem) and (min-aspect-ratio: 54/100) {
  .dock { bottom: 0.1rem; gap: 0 0.4rem; padding: 0.1rem; zoom: 0.7 }
}

@media (max-width: 34.9rem) and (min-aspect-ratio: 7/10) {
  .dock { flex-wrap: nowrap; zoom: 0.6 }
  .dock button > span, .sun > svg { display: none }
  .tools button { aspect-ratio: 1; padding: 0 }
  .tools small { grid-column: span 2; margin: 0 }
  .sun input { width: 12vw }
}
