@import "stet/look";
@palette { color: #e8b04a; gray: warm }

:root { --font-heading: "Iowan Old Style", Palatino, Georgia, serif; --table: 66%; }
html, body { margin: 0; height: 100%; overflow: hidden; background: #0c0908; }
canvas { position: fixed; inset: 0; width: 100%; height: 100%; touch-action: none; cursor: crosshair; }
canvas.laying { cursor: move; }

/* These lie over the canvas, in the margins that picture/layout.stet leaves for them. */
.masthead, .desk, .shelf, .caption { position: fixed; box-sizing: border-box; color: #f3e7d0; pointer-events: none; user-select: none; }
button { pointer-events: auto; }
main p { margin: 0; }

.masthead { top: 0; left: 0; width: var(--table); height: 62px; padding: 0 28px; display: flex; flex-wrap: wrap; align-content: center; align-items: baseline; justify-content: space-between; column-gap: 16px; }
h1 { margin: 0; font: 500 1.55rem/1.2 var(--font-heading); letter-spacing: 0.01em; color: #f6d9a0; }
.ledger { font-size: 0.82rem; color: #cdbb9c; font-variant-numeric: tabular-nums; }

.desk { bottom: 0; left: 0; width: var(--table); padding: 0 28px 14px; display: grid; gap: 12px; }
.words { text-align: center; text-shadow: 0 1px 3px black; }
.headline { font: 1.2rem/1.3 var(--font-heading); }
.tip { min-height: 1.4em; font-size: 0.88rem; line-height: 1.4; color: #cdbb9c; }

/* picture/fracture.stet gives the arrows the same colors. */
.key .groove { color: #ffd759; }
.key .straight { color: white; }
.key .edge { color: #6cf3ff; }

.tray { display: flex; flex-wrap: wrap; align-items: center; justify-content: space-between; gap: 8px 16px; }
.rack, .buttons { display: flex; align-items: center; gap: 6px; }
.trade { min-width: 7.2em; }

.swatch { width: 26px; height: 32px; border-radius: 3px; background: linear-gradient(125deg, #fff6 0 12%, #fff0 45%), var(--glass); box-shadow: 0 1px 4px black; transition: translate 0.15s; }
.swatch:hover { translate: 0 -2px; }
.swatch[aria-pressed="true"] { translate: 0 -4px; box-shadow: 0 0 0 2px #f6d9a0, 0 0 14px var(--glass); }
.swatch-sky { --glass: #45a6ea; }
.swatch-cobalt { --glass: #1c45ce; }
.swatch-emerald { --glass: #109550; }
.swatch-lime { --glass: #86c827; }
.swatch-amber { --glass: #f9b627; }
.swatch-flame { --glass: #f36116; }
.swatch-ruby { --glass: #bf122c; }
.swatch-violet { --glass: #792cb3; }
.swatch-opal { --glass: #efdfbd; }

.shelf { display: flex; outline: none; }
.offcut { position: relative; flex: none; padding: 0; border-radius: 2px; }
.offcut:hover { box-shadow: inset 0 0 0 2px #f6d9a0; }
.offcut span { position: absolute; inset: auto 1px 1px; background: #0c0908b0; text-align: center; font-size: 9px; line-height: 10px; color: #f3e7d0; }

.caption { left: calc(var(--table) + 12px); bottom: 12px; padding: 6px 8px 6px 12px; border-radius: 10px; background: #0c0908b0; display: flex; align-items: center; gap: 10px; text-shadow: 0 1px 3px black; }
.caption b { display: block; font: 1.1rem/1.2 var(--font-heading); }
.caption span { font-size: 0.82rem; color: #cdbb9c; }

dialog h2 { outline: none; }
dialog ol { display: grid; gap: 8px; }
.no-gpu { position: fixed; inset: 40% 0 auto; text-align: center; color: #f3e7d0; }

@media (max-width: 1240px), (max-height: 560px) {
  .masthead, .desk { padding-inline: 14px; }
  .desk { gap: 6px; padding-bottom: 8px; }
  .headline { font-size: 1rem; }
  .tip, .ledger { font-size: 0.78rem; }
  .tray { justify-content: center; }
  .swatch { width: 20px; height: 26px; }
}

/* The buttons have to stay on one row, or they'd push the words over the light box. */
@media (max-width: 1420px) {
  .buttons { gap: 4px; }
  .buttons button:not(.icon) svg { display: none; }
  .trade { min-width: 6em; }
}

/* On a phone, Take back has room only for its arrow. */
@media (max-width: 520px), (max-width: 760px) and (orientation: landscape), (max-height: 560px) {
  .buttons { gap: 3px; }
  .buttons button:not(.icon) { padding-inline: 7px; }
  .buttons button.take-back svg { display: block; }
  .spare { display: none; }
  .trade { min-width: 5.6em; }
}

@media (max-height: 560px) and (orientation: landscape) {
  .masthead { display: none; }
  .tray { gap: 4px 8px; }
  .rack { gap: 3px; }
  .swatch { width: 15px; }
}

@media (orientation: portrait) {
  :root { --table: 100%; }
  .masthead { width: 46%; height: auto; padding: 10px 0 0 14px; }
  h1 { font-size: 1.25rem; }
  .caption { left: 4px; bottom: auto; top: max(17%, 128px); }
  .swatch { width: 30px; height: 32px; }
}
