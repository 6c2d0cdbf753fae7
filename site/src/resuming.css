h2 { font-size: 1.5rem; font-style: italic; }
