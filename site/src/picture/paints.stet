// The gradients that the other drawings' styles refer to.
pub view Paints() {
  <defs>
    <linearGradient id="near-water" x2="0" y2="1">
      <stop offset="0" stop-color="#2fa8d4" stop-opacity=".33"/>
      <stop offset=".55" stop-color="#1f72ad" stop-opacity=".4"/>
      <stop offset="1" stop-color="#1b3f86" stop-opacity=".6"/>
    </linearGradient>
    <linearGradient id="far-water" x2="0" y2="1">
      <stop offset="0" stop-color="#3d93c0" stop-opacity=".55"/>
      <stop offset=".4" stop-color="#4ea3c6" stop-opacity=".42"/>
      <stop offset="1" stop-color="#6dbccd" stop-opacity="0"/>
    </linearGradient>
    <linearGradient id="both-teams">
      <stop offset=".5" style.stop-color="var(--player)"/>
      <stop offset=".5" style.stop-color="var(--rival)"/>
    </linearGradient>
    // Pigment gathers at the edge of a wash as it dries.
    <radialGradient id="pumice" fx=".4" fy=".36">
      <stop offset="0" stop-color="#f4eee0"/>
      <stop offset=".8" stop-color="#ddd4c4"/>
      <stop offset="1" stop-color="#b3a99d"/>
    </radialGradient>
    <Bleed id="bleed-ahead" color="var(--ahead)"/>
    <Bleed id="bleed-wake" color="#ffe3a3"/>
    <Bleed id="bleed-astern" color="var(--astern)"/>
    <Bleed id="bleed-rocking" color="var(--rocking)"/>
  </defs>
}

view Bleed(id: Literal, color: Literal) {
  <radialGradient id={id}>
    <stop offset=".45" style.stop-color={color} stop-opacity=".7"/>
    <stop offset=".8" style.stop-color={color} stop-opacity=".2"/>
    <stop offset="1" style.stop-color={color} stop-opacity=".06"/>
  </radialGradient>
}
