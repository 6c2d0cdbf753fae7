.logbook { width: 34rem; line-height: 1.25; }
.stack { --gap: .6rem; }
hgroup { text-align: center; }
hgroup p { max-width: none; margin: 0; }
h2 { font-size: 1.7rem; font-style: italic; outline: none; }
h3 { font-size: 1rem; }

table { width: 100%; font-variant-numeric: tabular-nums; }
th, td { height: auto; padding: .25rem .3rem; }
.player, .rival { color: var(--team); text-align: right; }
tfoot :is(th, td) { font-size: 1.2rem; font-weight: bold; }

ol, li { margin: 0; padding: 0; list-style: none; }
.harbors li { display: grid; grid-template-columns: 2fr repeat(3, 1fr); align-items: center; }
.harbors small { white-space: nowrap; }
.wanted { display: flex; align-items: center; }
.wanted svg { width: min(2.4rem, 8vw); }

.spells { display: flex; gap: 2px; }
.spells li { display: grid; flex-basis: 0; padding: .2rem .3rem; border-radius: 6px; text-align: center; white-space: nowrap; }
.swell { background: #1c5f96; color: #fff; }
.chop { background: #bfe3e4; }

.onward { width: 100%; }

@media (width <= 420px) or (height < 640px) {
  .logbook { padding: .8rem; font-size: .9rem; }
  h2 { font-size: 1.3rem; }
}
