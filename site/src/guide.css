.guide { width: 58rem; line-height: 1.3; }
.stack { --gap: .7rem; }
h2 { font-size: 1.5rem; font-style: italic; }

ul { display: grid; gap: .4rem; margin: 0; padding: 0; }
li { display: grid; grid-template-columns: 3rem 1fr; align-items: center; gap: .75rem; margin: 0; }
i { white-space: nowrap; }

b { padding-inline: .3em; border-radius: 1em; background: color-mix(in srgb, var(--dye) 45%, transparent); }
.rocking { --dye: var(--rocking); }
.ahead { --dye: var(--ahead); }
.astern { --dye: var(--astern); }
