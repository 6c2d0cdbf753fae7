<svg xmlns="http://www.w3.org/2000/svg" viewBox="0 0 1600 750" preserveAspectRatio="xMidYMin slice">
  <filter id="wet" filterUnits="userSpaceOnUse" x="-150" y="-150" width="1900" height="1050" color-interpolation-filters="sRGB">
    <feTurbulence type="fractalNoise" baseFrequency=".005 .016" numOctaves="5" seed="12" result="noise"/>
    <feGaussianBlur in="SourceGraphic" stdDeviation="14"/>
    <feDisplacementMap in2="noise" scale="170" xChannelSelector="R" yChannelSelector="G"/>
  </filter>
  <filter id="dried" filterUnits="userSpaceOnUse" x="-150" y="-150" width="1900" height="1050" color-interpolation-filters="sRGB">
    <feTurbulence type="fractalNoise" baseFrequency=".006 .022" numOctaves="5" seed="3"/>
    <feDisplacementMap in="SourceGraphic" scale="70" xChannelSelector="R" yChannelSelector="G"/>
    <feGaussianBlur stdDeviation=".7"/>
  </filter>
  <rect width="1600" height="750" fill="#cfe6ea"/>
  <g filter="url(#wet)">
    <rect x="-150" y="-150" width="1900" height="210" fill="#5a9cc4" opacity=".5"/>
    <ellipse cx="180" cy="90" rx="220" ry="50" fill="#f9dc9c" opacity=".55"/>
    <ellipse cx="1380" cy="250" rx="420" ry="80" fill="#8a9fd8" opacity=".35"/>
    <ellipse cx="200" cy="350" rx="420" ry="80" fill="#58bdb6" opacity=".35"/>
    <rect x="-150" y="520" width="1900" height="400" fill="#4b9cc0" opacity=".4"/>
    <ellipse cx="260" cy="700" rx="420" ry="90" fill="#23418f" opacity=".55"/>
    <ellipse cx="1350" cy="640" rx="380" ry="70" fill="#0f8f8a" opacity=".5"/>
  </g>
  <g filter="url(#dried)" fill="#4a94be" fill-opacity=".1" stroke="#2f78a8" stroke-opacity=".16" stroke-width="2.5">
    <rect x="-140" y="-90" width="1880" height="130"/>
    <ellipse cx="380" cy="215" rx="560" ry="26"/>
    <ellipse cx="1330" cy="340" rx="480" ry="34"/>
    <ellipse cx="1150" cy="720" rx="640" ry="70" fill-opacity=".3" stroke-opacity=".4"/>
    <ellipse cx="180" cy="610" rx="380" ry="36" fill="#fff" fill-opacity=".25" stroke-opacity=".4"/>
  </g>
</svg>
