// The lid of the shoebox. It's a picture of its own, so that it isn't painted again as the band
// moves.

pub view Lid(width: F64, height: F64) {
  <svg class="lid" viewBox="0 0 {width} {height}" aria-hidden="true">
    <defs>
      <pattern id="holes" width="30" height="30" patternUnits="userSpaceOnUse">
        <circle cx="15" cy="15.8" r="2" fill="#f3d9ae" opacity="0.7"/>
        <circle cx="15" cy="15" r="1.8" fill="#7a5530" opacity="0.55"/>
      </pattern>
      <pattern id="mesh" width="6" height="6" patternUnits="userSpaceOnUse">
        <path d="M 0 0 L 6 6 M 6 0 L 0 6" stroke="#f3d9ae" stroke-width="0.6" opacity="0.14"/>
      </pattern>
      <radialGradient id="hollow" cx="0.55" cy="0.62" r="0.62">
        <stop offset="0" stop-color="#54371f"/>
        <stop offset="1" stop-color="#1d1109"/>
      </radialGradient>
      <filter id="fibers">
        <feTurbulence type="fractalNoise" baseFrequency="0.04 0.7" numOctaves="2"/>
        <feColorMatrix values="0 0 0 0 0.35  0 0 0 0 0.2  0 0 0 0 0.08  0.5 0 0 0 -0.17"/>
      </filter>
    </defs>
    <rect width={width} height={height} filter="url(#fibers)"/>
    <rect width={width} height={height} fill="url(#holes)"/>
    <g transform="translate({width / 2.0} {height / 2.0})">
      <circle r="92" fill="#d8b27e"/>
      <circle class="rosette" r="90" stroke-width="1.5"/>
      <circle class="rosette" r="82" stroke-width="7" pathLength="96" stroke-dasharray="1"/>
      <circle class="rosette" r="74" stroke-width="1.5"/>
      <circle r="67" cy="1.5" fill="#f3d9ae"/>
      <circle r="66" fill="url(#hollow)"/>
      <circle r="66" fill="url(#mesh)"/>
    </g>
    <g class="stamp" transform="translate({width - 290.0} {height - 38.0}) rotate(-2)">
      <rect x="-88" y="-17" width="176" height="34" rx="4"/>
      <text y="5">"SIZE 9 · ONE BAND"</text>
    </g>
  </svg>
}
