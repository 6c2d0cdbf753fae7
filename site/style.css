@import "stet/look";

@palette { color: #b8432c; gray: warm }

:root {
  --font-sans: "Iowan Old Style", "Palatino Linotype", Palatino, Georgia, "Liberation Serif", serif;
  --font-heading: var(--font-sans);
  --font-size: 17px;
  --paper: #fbf6e9;
  --ink: #26344a;
  --player: #c2432b;
  --rival: #44489c;
  --ahead: #f0a31c;
  --astern: #8d5cc4;
  --rocking: #3fb3a6;
}

body {
  margin: 0;
  background: var(--paper);
  color: var(--ink);
}

dialog { background: var(--paper); color: var(--ink); }

.player { --team: var(--player); }
.rival { --team: var(--rival); }
[data-taker=player] { --taker: var(--player); }
[data-taker=rival] { --taker: var(--rival); }
[data-taker=both] { --taker: url(#both-teams); }

dialog::backdrop { background: #1b3f8640; }

/* The results are in a fieldset only so that they can be unready. */
fieldset { min-width: 0; margin: 0; padding: 0; border: 0; }
fieldset:disabled { pointer-events: none; }
fieldset:disabled summary { opacity: .5; }

/* Keeping the race is the default, so it has the bold button. */
.confirm-buttons button { background: #b8432c; color: #fff; }
.confirm-buttons button.danger { background: #26344a14; color: var(--ink); }
