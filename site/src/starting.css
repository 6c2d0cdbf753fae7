h2 { font-size: 1.5rem; font-style: italic; outline: none; }
h3 { font-size: 1rem; }

.rivals { display: grid; grid-template-columns: repeat(3, 1fr); gap: .5rem; }
.rivals button { flex-direction: column; gap: 0; height: auto; padding: .4rem; }
i { font-size: .85em; font-weight: normal; }

form { display: grid; grid-template-columns: 1fr 1fr; gap: .5rem; max-width: none; }
form > :not(label) { grid-column: 1 / -1; justify-self: stretch; margin: 0; }
label, input { min-width: 0; margin: 0; }
