<svg xmlns="http://www.w3.org/2000/svg" viewBox="0 0 1600 400" preserveAspectRatio="xMinYMax slice">
  <filter id="wet" filterUnits="userSpaceOnUse" x="-100" y="-100" width="1800" height="600" color-interpolation-filters="sRGB">
    <feTurbulence type="fractalNoise" baseFrequency=".007 .02" numOctaves="5" seed="4" result="noise"/>
    <feGaussianBlur in="SourceGraphic" stdDeviation="12"/>
    <feDisplacementMap in2="noise" scale="120" xChannelSelector="R" yChannelSelector="G"/>
  </filter>
  <filter id="damp" filterUnits="userSpaceOnUse" x="-100" y="-100" width="1800" height="600" color-interpolation-filters="sRGB">
    <feTurbulence type="fractalNoise" baseFrequency=".03" numOctaves="4" seed="9"/>
    <feDisplacementMap in="SourceGraphic" scale="18" xChannelSelector="R" yChannelSelector="G"/>
  </filter>
  <g filter="url(#wet)">
    <rect x="-100" y="-100" width="1800" height="240" fill="#9cc6dc" opacity=".4"/>
    <ellipse cx="1250" cy="230" rx="620" ry="85" fill="#8fbdd8" opacity=".4"/>
    <ellipse cx="240" cy="370" rx="560" ry="95" fill="#f7c873" opacity=".5"/>
    <ellipse cx="760" cy="395" rx="620" ry="50" fill="#f0a08c" opacity=".33"/>
    <ellipse cx="1450" cy="380" rx="380" ry="48" fill="#b9a5d2" opacity=".35"/>
  </g>
  <g filter="url(#damp)">
    <circle cx="170" cy="335" r="42" fill="#f3a24a" fill-opacity=".55" stroke="#e8843a" stroke-opacity=".4" stroke-width="2"/>
    <path d="M1090 322q18-34 58-24q22-36 66-14q44-10 56 22q44-2 56 16zM500 300q20-26 52-16q30-26 62 0q36-4 50 16z" fill="#fffdf6" opacity=".75"/>
  </g>
</svg>
