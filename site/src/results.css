h2 { font-size: 2rem; font-style: italic; text-align: center; outline: none; }
.dead-heat, .time { text-align: center; }

.tallies { display: grid; grid-template-columns: 1fr 1fr; gap: 1.5rem; }
.tally { display: block; margin: 0; }
.tally div { display: flex; justify-content: space-between; gap: .5rem; }
dt, dd { margin: 0; color: inherit; font: inherit; }
.total { margin-bottom: .4rem; border-bottom: 2px solid; color: var(--team); font-size: 1.3rem; font-weight: bold; }
